// Chooses the title card. A tongue lands a drop at a time, so one card has to speak for many.
import ./happenings { Happening }
import ./script

const showing_ticks = 210

// A card that's been up this long has been read, and makes way for any other.
const reading_ticks = 100

data Card { about: Happening, words: Text, since: Int }

pub type Cards { current: Card? = none, apologies: Int = 0 }

pub fn Cards.new() -> Cards { Cards {} }

table importance(happening: Happening) -> Int {
  :threw or :sloshed => 0
  :began(_) or :splashed(:deck) or :splashed(:sea) => 1
  :splashed(:person(_)) or :bumped(_) or :half_fed => 2
  :fed(_)            => 3
  :pan_is_low or :pan_is_short or :left_guests_hungry => 4
  :ended(_)          => 5
}

pub fn Cards.words(self, tick: Int) -> Text? {
  card = try @current
  if tick - card.since < showing_ticks { card.words } else { none }
}

pub fn Cards.react(edit self, happening: Happening, tick: Int) {
  // A miss brings up its own card, unless another is still showing.
  spec showing = old @words(tick)
  claim if happening is :splashed(_) | :bumped(_) | :half_fed {
    @words(tick) == script.line(happening, old @apologies)
      or (showing is not none and @words(tick) == showing)
  }

  claim if showing is not none { @words(tick) is not none }

  if importance(happening) == 0 { return }
  if @current is some(card) and card.outranks(happening, tick) { return }
  @current = Card { about: happening, words: script.line(happening, @apologies), since: tick }
  if happening is :splashed(_) { @apologies += 1 }
}

fn Card.outranks(self, happening: Happening, tick: Int) -> Bool {
  if @about is :began(_) { return false }

  // Advice stays for its whole time, since it takes longer to follow than a joke.
  patience = if @about is :pan_is_low | :ended(_) { showing_ticks } else { reading_ticks }
  tick - @since < patience and importance(@about) >= importance(happening)
}
