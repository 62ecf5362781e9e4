// Chooses the title card. A tongue lands a drop at a time, so one card has to speak for many.
import ./cast { Role }
import ./happenings { Happening }
import ./script
import ./soup { Surface }

const showing_ticks = 210

// A card that's been up this long has had its due, and the closing card doesn't repeat it.
const due_ticks = 90

// A card that's been up this long has been read, and makes way for any other.
const reading_ticks = 100

// Once an apology has been owed for this long, no other card goes up until it's been read.
const overdue_ticks = 280

data Card { about: Happening, words: Text, since: Int }

// What's been splashed since an apology was last read, and the tick of the first splash.
data Debt { worst: Surface, since: Int }

// What a film that was cut short still has to say. The guests are in the order that they were fed.
pub data Dues { thanks: List<Role> = [], apology: Text? = none }

pub fn Dues.lines(self) -> List<Text> {
  var lines = @thanks.map(guest => script.line(:fed(guest), 0))
  if @apology is some(words) { lines.push(words) }
  lines
}

pub type Cards {
  current: Card? = none,
  apologies: Int = 0,
  owed: Debt? = none,
  // The worst that's been splashed since an apology had its due, which is before it's been read.
  unexcused: Surface? = none,
  // The guests in the order that they were fed, and how many of them have had their thanks read.
  pub readonly fed: List<Role> = [],
  pub readonly thanked: Int = 0,
  // A warning or the reel's last card, which is waiting for thanks or an overdue apology.
  postponed: Happening? = none,
}
  claim 0 <= @thanked <= @fed.size
  claim if @current is some(card) and card.about is :fed(_) {
    card.words == script.line(card.about, 0)
  }
  claim if @owed is some(debt) and @current is some(card) {
    is_a_miss(card.about) or card.since < debt.since + overdue_ticks
  }

pub fn Cards.new() -> Cards { Cards {} }

// What has no importance gets no card.
table importance(happening: Happening) -> Int {
  :threw or :sloshed or :left_guests_hungry => 0
  :began(_) or :splashed(:deck) or :splashed(:sea) => 1
  :splashed(:person(_)) or :bumped(_) or :half_fed => 2
  :fed(_)                                   => 3
  :pan_is_low or :pan_is_short              => 4
  :ended(_)                                 => 5
}

pub fn Cards.words(self, tick: Int) -> Text? {
  card = try @current
  if tick - card.since < showing_ticks { card.words } else { none }
}

pub fn Cards.owes_an_apology(self) -> Bool { @owed is not none }

pub fn Cards.owes_nothing(self) -> Bool { @thanked == @fed.size and not @owes_an_apology() }

// The guest's own words have been up for a second and a half.
pub spec fn Cards.has_thanked(self, guest: Role, tick: Int) -> Bool {
  @fed[..@thanked].has(guest)
    or (@current is some(card) and card.about == :fed(guest) and tick - card.since >= 90)
}

pub spec fn Cards.has_a_splash_to_excuse(self) -> Bool { @unexcused is not none }

// What's left to say if no card is seen after `tick`, and `unseen` then happens.
pub fn Cards.dues(self, tick: Int, unseen: [Happening]) -> Dues {
  claim every guest: Role {
    if @fed.has(guest) or unseen.has(:fed(guest)) {
      @has_thanked(guest, tick) or result.thanks.has(guest)
    }
  }

  claim if @has_a_splash_to_excuse() or unseen.any(it => it is :splashed(_)) {
    result.apology is not none
  }

  guests =
    @fed[@thanked..] + unseen.filter_map(it => if it is :fed(guest) { some(guest) } else { none })
  thanks = guests.filter(guest => {
    not (@current is some(card) and card.about == :fed(guest) and card.has_had_its_due(tick))
  })

  Dues { thanks, apology: @apology_due(tick, unseen) }
}

// The weightiest miss speaks for all of them, as it would on the screen.
fn Cards.apology_due(self, tick: Int, unseen: [Happening]) -> Text? {
  var misses = unseen.filter(is_a_miss)
  if @unexcused is some(surface) { misses.insert(0, :splashed(surface)) }

  // An apology that's cut off keeps its words.
  if @current is some(card) and is_a_miss(card.about) and not card.has_had_its_due(tick) {
    if misses.all(miss => card.outranks(miss, tick)) { return card.words }
  }

  script.line(try misses.max_by(importance), @apologies)
}

// Call this at each tick, with whatever happened in it.
pub fn Cards.step(edit self, seen: [Happening], tick: Int) {
  require if @current is some(card) { card.since <= tick }
  claim if seen.any(it => it is :splashed(_)) { @words(tick) is not none and @owes_an_apology() }

  // An apology is owed until one has been up for a second and a half.
  claim if old @owes_an_apology() and not @owes_an_apology() {
    (old @current) is some(card)
      and card.about is :splashed(_) | :bumped(_) | :half_fed
      and tick - card.since >= 90
  }

  // The closing card is only let off a splash by an apology that has been up for that long.
  claim if seen.any(it => it is :splashed(_)) { @has_a_splash_to_excuse() }
  claim if (old self).has_a_splash_to_excuse() and not @has_a_splash_to_excuse() {
    (old @current) is some(card)
      and card.about is :splashed(_) | :bumped(_) | :half_fed
      and tick - card.since >= 90
  }

  // An apology that's still owed is on the screen in time to be read within ten seconds of the
  // splash.
  claim if @owed is some(debt) and tick - debt.since >= 600 - 90 {
    @words(tick) is not none and @current?.about is some(:splashed(_) | :bumped(_) | :half_fed)
  }

  // Those ten seconds run from the first splash, and a card's own time from when it goes up.
  claim if @owed is some(debt) and debt.since != (old @owed)?.since {
    debt.since == tick
      and ((old @owed) is none
        or ((old @current) is some(card) and is_a_miss(card.about) and tick - card.since >= 90))
  }

  claim @current == old @current or @current?.since == tick

  // Each guest who's fed joins the line, and leaves it from the front, once their own words have
  // been up for a second and a half.
  claim every guest: Role {
    @fed.has(guest) == ((old @fed).has(guest) or seen.has(:fed(guest)))
  }

  claim @fed.starts_with(old @fed)
  claim if @thanked != old @thanked {
    @thanked == old @thanked + 1
      and (old @current) is some(card)
      and card.words == script.line(:fed(@fed[old @thanked]), 0)
      and tick - card.since >= 90
  }

  // Nothing cuts a guest's thanks short.
  claim if (old @current) is some(card) and card.about is :fed(_) and tick - card.since < 90 {
    @words(tick) == card.words
  }

  @cross_off_what_was_read(tick)
  @offer_what_is_waiting(tick)
  for index, happening in seen {
    invariant if seen[..index].any(it => it is :splashed(_)) {
      @words(tick) is not none and @owes_an_apology() and @has_a_splash_to_excuse()
    }

    invariant if (old self).is_thanking(tick) { @current == old @current }

    @react(happening, tick)
  }
}

fn Cards.cross_off_what_was_read(edit self, tick: Int) {
  card = @current else return
  if is_a_miss(card.about) and card.has_had_its_due(tick) { @unexcused = none }
  if not card.has_been_read(tick) { return }
  if is_a_miss(card.about) { @owed = none }
  if card.about is :fed(guest) and @fed.get(@thanked) == guest { @thanked += 1 }
}

fn Cards.offer_what_is_waiting(edit self, tick: Int) {
  if @postponed.take() is some(happening) { @offer(happening, tick) }
  if @fed.get(@thanked) is some(guest) { @offer(:fed(guest), tick) }
  if @owed is some(debt) { @offer(:splashed(debt.worst), tick) }
}

fn Cards.react(edit self, happening: Happening, tick: Int) {
  require if @current is some(card) { card.since <= tick }

  // A miss brings up its own card, unless another is still showing.
  spec showing = old @words(tick)
  claim if happening is :splashed(_) | :bumped(_) | :half_fed {
    @words(tick) == script.line(happening, old @apologies)
      or (showing is not none and @words(tick) == showing)
  }

  claim if showing is not none { @words(tick) is not none }
  claim @owes_an_apology() == (old @owes_an_apology() or happening is :splashed(_))
  claim @has_a_splash_to_excuse()
    == ((old self).has_a_splash_to_excuse() or happening is :splashed(_))

  if importance(happening) == 0 { return }
  if happening is :splashed(surface) and @owed?.worst is not some(:person(_)) {
    @owed = Debt { worst: surface, since: @owed?.since else tick }
  }

  if happening is :splashed(surface) and @unexcused is not some(:person(_)) { @unexcused = surface }

  if happening is :fed(guest) {
    @fed.push(guest)
    @offer(:fed(@fed[@thanked]), tick)
  } else {
    @offer(happening, tick)
  }
}

// Puts up the card for this, unless another is in its way.
fn Cards.offer(edit self, happening: Happening, tick: Int) {
  if @current is some(card) and card.outranks(happening, tick) { return }
  if @is_thanking(tick) or (@is_overdue(tick) and not is_a_miss(happening)) {
    return @postpone(happening)
  }

  @current = Card { about: happening, words: script.line(happening, @apologies), since: tick }
  if happening is :splashed(_) { @apologies += 1 }
}

// Thanks have a line of their own. Of two other cards the weightier wins, as it would on the
// screen.
fn Cards.postpone(edit self, happening: Happening) {
  if happening is :fed(_) { return }
  if @postponed is some(other) and importance(other) >= importance(happening) { return }
  @postponed = happening
}

fn Cards.is_thanking(self, tick: Int) -> Bool {
  @current is some(card) and card.about is :fed(_) and not card.has_been_read(tick)
}

fn Cards.is_overdue(self, tick: Int) -> Bool {
  @owed is some(debt) and tick - debt.since >= overdue_ticks
}

fn is_a_miss(happening: Happening) -> Bool { happening is :splashed(_) | :bumped(_) | :half_fed }

fn Card.has_had_its_due(self, tick: Int) -> Bool { tick - @since >= due_ticks }

fn Card.has_been_read(self, tick: Int) -> Bool { tick - @since >= reading_ticks }

fn Card.outranks(self, happening: Happening, tick: Int) -> Bool {
  if @about is :began(_) { return false }

  // Advice stays for its whole time, since it takes longer to follow than a joke.
  patience = if @about is :pan_is_low { showing_ticks } else { reading_ticks }
  tick - @since < patience and importance(@about) >= importance(happening)
}
