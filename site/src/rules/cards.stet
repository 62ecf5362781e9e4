// Chooses the title card. A tongue lands a drop at a time, so one card has to speak for many.
import ./happenings { Happening }
import ./script
import ./soup { Surface }

const showing_ticks = 210

// A card that's been up this long has been read, and makes way for any other.
const reading_ticks = 100

data Card { about: Happening, words: Text, since: Int }

pub type Cards {
  current: Card? = none,
  apologies: Int = 0,
  // The worst that's been splashed since an apology was last read.
  owed: Surface? = none,
}

pub fn Cards.new() -> Cards { Cards {} }

table importance(happening: Happening) -> Int {
  :threw or :sloshed => 0
  :began(_) or :splashed(:deck) or :splashed(:sea) => 1
  :splashed(:person(_)) or :bumped(_) or :half_fed => 2
  :fed(_)            => 3
  :pan_is_low or :pan_is_short or :left_guests_hungry => 4
  :ended(_)          => 5
}

pub fn Cards.words(self, tick: Int) -> Text? {
  card = try @current
  if tick - card.since < showing_ticks { card.words } else { none }
}

pub fn Cards.owes_an_apology(self) -> Bool { @owed is not none }

// Call this at each tick, with whatever happened in it.
pub fn Cards.step(edit self, seen: [Happening], tick: Int) {
  claim if seen.any(it => it is :splashed(_)) { @words(tick) is not none and @owes_an_apology() }

  // An apology is owed until one has been up for a second and a half.
  claim if old @owes_an_apology() and not @owes_an_apology() {
    (old @current) is some(card)
      and card.about is :splashed(_) | :bumped(_) | :half_fed
      and tick - card.since >= 90
  }

  @make_amends(tick)
  for index, happening in seen {
    invariant if seen[..index].any(it => it is :splashed(_)) {
      @words(tick) is not none and @owes_an_apology()
    }

    @react(happening, tick)
  }
}

fn Cards.react(edit self, happening: Happening, tick: Int) {
  // A miss brings up its own card, unless another is still showing.
  spec showing = old @words(tick)
  claim if happening is :splashed(_) | :bumped(_) | :half_fed {
    @words(tick) == script.line(happening, old @apologies)
      or (showing is not none and @words(tick) == showing)
  }

  claim if showing is not none { @words(tick) is not none }
  claim @owes_an_apology() == (old @owes_an_apology() or happening is :splashed(_))

  if importance(happening) == 0 { return }
  if happening is :splashed(surface) and @owed is not some(:person(_)) { @owed = surface }
  if @current is some(card) and card.outranks(happening, tick) { return }
  @current = Card { about: happening, words: script.line(happening, @apologies), since: tick }
  if happening is :splashed(_) { @apologies += 1 }
}

// An apology that had to wait, or was cut short, goes up as soon as it can.
fn Cards.make_amends(edit self, tick: Int) {
  surface = @owed else return
  if @current is some(card) and card.is_an_apology() and tick - card.since >= reading_ticks {
    @owed = none
  } else {
    @react(:splashed(surface), tick)
  }
}

fn Card.is_an_apology(self) -> Bool { @about is :splashed(_) | :bumped(_) | :half_fed }

fn Card.outranks(self, happening: Happening, tick: Int) -> Bool {
  if @about is :began(_) { return false }

  // Advice stays for its whole time, since it takes longer to follow than a joke.
  patience = if @about is :pan_is_low { showing_ticks } else { reading_ticks }
  tick - @since < patience and importance(@about) >= importance(happening)
}
