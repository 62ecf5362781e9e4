// The account of the soup. It's counted in whole drops, and only this file can move one.
import ./cast { Role }
import ./laundry
import ./space { Point }

pub const serving = 20
pub const bowlful = 2 * serving
pub const panful = 18 * serving

// Drops with the same `tongue` left the pan together. One that a collision knocked out is jolted.
pub data Drop { at: Point, velocity: Point, tongue: Int, is_jolted: Bool = false }

pub type Surface = deck | sea | person(Role)

// One drop that missed. On a person, `at` is measured from their feet, so it moves with them.
pub data Stain { surface: Surface, at: Point }

// The stain's `number` gives it a place of its own.
pub fn Stain.on_person(role: Role, number: Int) -> Stain {
  Stain { surface: :person(role), at: laundry.place(role, number) }
}

// What becomes of a drop in the air during one tick.
pub type Fate = flies(Drop) | caught(Role) | splashes(Stain)

pub type Soup {
  pub readonly pan: Int = panful,
  pub readonly flying: List<Drop> = [],
  bowls: Map<Role, Int> = Map(),
  pub readonly stains: List<Stain> = [],
}
  // Every drop is in the pan, on its way somewhere, in a bowl or wherever it splashed.
  claim @pan + @flying.size + @bowls.values().sum() + @stains.size == panful
  claim @pan >= 0
  claim every _, drops in @bowls { 0 <= drops <= bowlful }

pub fn Soup.new() -> Soup {
  claim result.pan == panful

  Soup {}
}

pub fn Soup.bowl(self, role: Role) -> Int { @bowls.get(role) else 0 }

pub fn Soup.in_bowls(self) -> Int {
  claim result == panful - @pan - @flying.size - @stains.size

  @bowls.values().sum()
}

pub fn Soup.has_fed(self, role: Role) -> Bool { @bowl(role) >= serving }

// Soup only goes one way: none returns to the pan, no bowl loses any, and no stain moves or fades.
pub spec fn follows(later: Soup, earlier: Soup) -> Bool {
  later.pan <= earlier.pan
    and (every role: Role { later.bowl(role) >= earlier.bowl(role) })
    and later.stains.size >= earlier.stains.size
    and (every i in 0..earlier.stains.size { identical(later.stains[i], earlier.stains[i]) })
}

// Sends one drop into the air, if the pan has any.
pub fn Soup.throw(edit self, drop: Drop) {
  claim follows(self, old self)
  claim @pan == max(old @pan - 1, 0)
  claim @pan + @flying.size == old (@pan + @flying.size)
  claim if old @pan > 0 { identical(@flying, old @flying + [drop]) }

  if @pan == 0 { return }
  @pan -= 1
  @flying.push(drop)
}

// Tips one drop straight from the pan into a bowl that's short of a serving.
pub fn Soup.pour(edit self, role: Role) {
  claim follows(self, old self)
  spec poured = if old @pan > 0 and old @bowl(role) < serving { 1 } else { 0 }
  claim @bowl(role) == old @bowl(role) + poured and @pan == old @pan - poured

  if @pan == 0 or @has_fed(role) { return }
  @bowls[role] = @bowl(role) + 1
  @pan -= 1
}

// Gives a flying drop its fate. A full bowl runs over, onto whoever holds it.
pub fn Soup.settle(edit self, index: Int, fate: Fate) {
  require 0 <= index < @flying.size

  // No jolted drop reaches a bowl: it stays jolted for as long as it flies, and is never caught.
  proved require if fate is :flies(drop) { drop.is_jolted == @flying[index].is_jolted }
  proved require if fate is :caught(_) { not @flying[index].is_jolted }

  claim follows(self, old self)
  claim @pan == old @pan
  claim if fate is :caught(role) { @bowl(role) == min((old self).bowl(role) + 1, bowlful) }
  claim if fate is :splashes(stain) { identical(@stains, old @stains + [stain]) }

  // What runs over stains whoever holds the bowl.
  claim if fate is :caught(role) and (old self).bowl(role) == 40 {
    @stains.size == old @stains.size + 1 and @stains.last()?.surface == :person(role)
  }

  // A drop only goes into the bowl that caught it.
  claim every role: Role {
    fate == :caught(role) or @bowl(role) == (old self).bowl(role)
  }

  match fate {
    :flies(drop) => {
      @flying[index] = drop
      return
    }
    :caught(role) if @bowl(role) < bowlful => @bowls[role] = @bowl(role) + 1
    :caught(role) => @stains.push(Stain.on_person(role, @stains.size))
    :splashes(stain) => @stains.push(stain)
  }

  _ = @flying.remove(index)
}
