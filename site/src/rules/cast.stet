// Everyone aboard, and the furniture.

// Guests and newlyweds hold bowls. Bystanders can only be splashed, and soup falls straight through
// the slats of the furniture.
pub type Part = guest | newlywed | bystander | furniture

// Seen from above, each is a line `length` long across the deck, thickened by `radius`.
pub table Role | title: Str         | part: Part | height: F64 | radius: F64 | length: F64 {
  cook         | "The cook"         | :bystander | 1.7         | 0.36        | 0.0
  bride        | "The bride"        | :newlywed  | 1.75        | 0.35        | 0.0
  groom        | "The groom"        | :newlywed  | 1.8         | 0.35        | 0.0
  grandmother  | "Grandmother"      | :guest     | 1.45        | 0.33        | 0.0
  vicar        | "The vicar"        | :guest     | 1.85        | 0.33        | 0.0
  aunt         | "Aunt Augusta"     | :guest     | 1.75        | 0.33        | 0.0
  captain      | "The captain"      | :guest     | 1.75        | 0.33        | 0.0
  bridesmaid   | "The bridesmaid"   | :guest     | 1.65        | 0.33        | 0.0
  page_boy     | "The page boy"     | :guest     | 1.25        | 0.3         | 0.0
  colonel      | "The colonel"      | :guest     | 1.6         | 0.33        | 0.0
  best_man     | "The best man"     | :guest     | 1.8         | 0.33        | 0.0
  dog          | "The ship's dog"   | :guest     | 1.1         | 0.3         | 0.0
  accordionist | "The accordionist" | :bystander | 1.6         | 0.42        | 0.0
  tuba_player  | "The tuba player"  | :bystander | 1.65        | 0.42        | 0.0
  cake         | "The cake"         | :bystander | 1.6         | 0.45        | 0.0
  cousins      | "The cousins"      | :bystander | 1.65        | 0.5         | 0.0
  neighbors    | "The neighbors"    | :bystander | 1.7         | 0.5         | 0.0
  in_laws      | "The in-laws"      | :bystander | 1.75        | 0.5         | 0.0
  bench        | "A bench"          | :furniture | 0.9         | 0.3         | 1.8
}

pub fn Role.has_bowl(self) -> Bool { @part is :guest | :newlywed }

// Each of these is two people, who waltz, pose and are splashed as one. Charters draw from this
// list by position, so keep its order.
pub const waltzing_pairs: List<Role> = [:cousins, :neighbors, :in_laws]

pub fn Role.is_a_waltzing_pair(self) -> Bool { waltzing_pairs.has(self) }
