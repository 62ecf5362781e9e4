// Chooses the title card. A tongue lands a drop at a time, so one card has to speak for many.
import ./cast { Role }
import ./happenings { Happening }
import ./script
import ./soup { Surface }

const showing_ticks = 210

// A card that's been up this long has been said, and the closing card doesn't repeat it.
const saying_ticks = 90

// A card that's been up this long has been read, and makes way for any other.
const reading_ticks = 100

// Once an apology has been owed for this long, no other card goes up until it's been read.
const urgent_ticks = 280

data Card { about: Happening, words: Text, since: Int }

// An apology that's owed for splashes. The title cards owe it until one has been read, but the
// closing card is let off a little sooner, once one has been said. So an apology that's taken down
// between the two goes up again, and yet "Photograph now" doesn't repeat it.
data Debt {
  // The tick of the first splash since an apology was read, and the worst of those splashes.
  since: Int,
  worst: Surface,
  // The worst of them since an apology was said, which is what's due on the closing card.
  due: Surface?,
}

fn with_splash(debt: Debt?, splash: Surface, tick: Int) -> Debt {
  Debt {
    since: debt?.since else tick,
    worst: worse(debt?.worst, splash),
    due: worse(debt?.due, splash),
  }
}

// The first person to be splashed counts for more than anything later.
fn worse(earlier: Surface?, later: Surface) -> Surface {
  if earlier is some(:person(role)) { :person(role) } else { later }
}

// What a film that was cut short still has to say. The guests are in the order that they were fed.
pub data Dues { thanks: List<Role> = [], apology: Text? = none }

pub fn Dues.lines(self) -> List<Text> {
  var lines = @thanks.map(guest => script.line(:fed(guest), 0))
  if @apology is some(words) { lines.push(words) }
  lines
}

pub type Cards {
  current: Card? = none,
  apologies: Int = 0,
  owed: Debt? = none,
  // The guests in the order that they were fed, and how many of them have had their thanks read.
  pub readonly fed: List<Role> = [],
  pub readonly thanked: Int = 0,
  // A warning or the reel's last card, which is waiting for thanks or an urgent apology.
  postponed: Happening? = none,
}
  claim 0 <= @thanked <= @fed.size
  claim if @current is some(card) and card.about is :fed(_) {
    card.words == script.line(card.about, 0)
  }
  claim if @owed is some(debt) and @current is some(card) {
    is_a_miss(card.about) or card.since < debt.since + urgent_ticks
  }

pub fn Cards.new() -> Cards { Cards {} }

// What has no importance gets no card.
table importance(happening: Happening) -> Int {
  :threw or :sloshed or :left_guests_hungry => 0
  :began(_) or :splashed(:deck) or :splashed(:sea) => 1
  :splashed(:person(_)) or :bumped(_) or :half_fed => 2
  :fed(_)                                   => 3
  :pan_is_low or :pan_is_short              => 4
  :ended(_)                                 => 5
}

pub fn Cards.words(self, tick: Int) -> Text? {
  card = try @current
  if tick - card.since < showing_ticks { card.words } else { none }
}

pub fn Cards.owes_an_apology(self) -> Bool { @owed is not none }

pub fn Cards.owes_nothing(self) -> Bool { @thanked == @fed.size and not @owes_an_apology() }

// The guest's own words have been up for a second and a half.
pub spec fn Cards.has_thanked(self, guest: Role, tick: Int) -> Bool {
  @fed[..@thanked].has(guest)
    or (@current?.about == :fed(guest) and @has_had_a_second_and_a_half(tick))
}

// Both the title cards and the closing card owe an apology for a splash.
pub spec fn Cards.has_a_splash_to_excuse(self) -> Bool { @owed?.due is not none }

spec fn Cards.is_apologising(self) -> Bool {
  @current?.about is some(:splashed(_) | :bumped(_) | :half_fed)
}

spec fn Cards.has_had_a_second_and_a_half(self, tick: Int) -> Bool {
  @current is some(card) and tick - card.since >= 90
}

// What's left to say if no card is seen after `tick`, and `unseen` then happens.
pub fn Cards.dues(self, tick: Int, unseen: [Happening]) -> Dues {
  claim every guest: Role {
    if @fed.has(guest) or unseen.has(:fed(guest)) {
      @has_thanked(guest, tick) or result.thanks.has(guest)
    }
  }

  claim if @has_a_splash_to_excuse() or unseen.any(it => it is :splashed(_)) {
    result.apology is not none
  }

  guests =
    @fed[@thanked..] + unseen.filter_map(it => if it is :fed(guest) { some(guest) } else { none })
  thanks = guests.filter(guest => {
    not (@current is some(card) and card.about == :fed(guest) and card.has_been_said(tick))
  })

  Dues { thanks, apology: @apology_due(tick, unseen) }
}

// The weightiest miss speaks for all of them, as it would on the screen.
fn Cards.apology_due(self, tick: Int, unseen: [Happening]) -> Text? {
  var misses = unseen.filter(is_a_miss)
  if @owed?.due is some(surface) { misses.insert(0, :splashed(surface)) }

  // An apology that's cut off keeps its words.
  if @current is some(card) and is_a_miss(card.about) and not card.has_been_said(tick) {
    if misses.all(miss => card.outranks(miss, tick)) { return card.words }
  }

  script.line(try misses.max_by(importance), @apologies)
}

// Call this at each tick, with whatever happened in it.
pub fn Cards.step(edit self, seen: [Happening], tick: Int) {
  require if @current is some(card) { card.since <= tick }
  spec before = old self
  spec had_its_time = before.has_had_a_second_and_a_half(tick)

  // A splash brings up a card and starts a debt, unless they're there already.
  claim if seen.any(it => it is :splashed(_)) {
    @words(tick) is not none and @has_a_splash_to_excuse()
  }

  // A card's time runs from when it goes up, and a debt's from its first splash.
  claim @current == before.current or @current?.since == tick
  claim if @owed is some(debt) { debt.since == before.owed?.since or debt.since == tick }

  // The whole debt stands until an apology has been up for a second and a half.
  claim if before.owed is some(debt) and not (before.is_apologising() and had_its_time) {
    @owed?.since == debt.since and (debt.due is none or @has_a_splash_to_excuse())
  }

  // An apology that's still owed is on the screen in time to be read within ten seconds.
  claim if @owed is some(debt) and tick - debt.since >= 600 - 90 {
    @words(tick) is not none and @is_apologising()
  }

  // Each guest who's fed joins the line, and leaves it from the front, once their own words have
  // been up for a second and a half.
  claim every guest: Role {
    @fed.has(guest) == (before.fed.has(guest) or seen.has(:fed(guest)))
  }

  claim @fed.starts_with(before.fed)
  claim if @thanked != before.thanked {
    @thanked == before.thanked + 1
      and before.current?.words == script.line(:fed(@fed[before.thanked]), 0)
      and had_its_time
  }

  // Nothing cuts a guest's thanks short.
  claim if before.current is some(card) and card.about is :fed(_) and not had_its_time {
    @words(tick) == card.words
  }

  @cross_off_what_was_shown(tick)
  @offer_what_is_waiting(tick)
  for index, happening in seen {
    invariant if seen[..index].any(it => it is :splashed(_)) {
      @words(tick) is not none and @has_a_splash_to_excuse()
    }

    invariant if before.is_thanking(tick) { @current == before.current }

    @react(happening, tick)
  }
}

fn Cards.cross_off_what_was_shown(edit self, tick: Int) {
  card = @current else return
  if is_a_miss(card.about) and edit @owed is some(debt) and card.has_been_said(tick) {
    debt.due = none
  }

  if not card.has_been_read(tick) { return }
  if is_a_miss(card.about) { @owed = none }
  if card.about is :fed(guest) and @fed.get(@thanked) == guest { @thanked += 1 }
}

fn Cards.offer_what_is_waiting(edit self, tick: Int) {
  if @postponed.take() is some(happening) { @offer(happening, tick) }
  if @fed.get(@thanked) is some(guest) { @offer(:fed(guest), tick) }
  if @owed is some(debt) { @offer(:splashed(debt.worst), tick) }
}

fn Cards.react(edit self, happening: Happening, tick: Int) {
  require if @current is some(card) { card.since <= tick }

  // A miss brings up its own card, unless another is still showing.
  spec showing = old @words(tick)
  claim if happening is :splashed(_) | :bumped(_) | :half_fed {
    @words(tick) == script.line(happening, old @apologies)
      or (showing is not none and @words(tick) == showing)
  }

  claim if showing is not none { @words(tick) is not none }
  claim if happening is :splashed(_) { @has_a_splash_to_excuse() } else { @owed == old @owed }

  if importance(happening) == 0 { return }
  if happening is :splashed(surface) { @owed = with_splash(@owed, surface, tick) }
  if happening is :fed(guest) {
    @fed.push(guest)
    @offer(:fed(@fed[@thanked]), tick)
  } else {
    @offer(happening, tick)
  }
}

// Puts up the card for this, unless another is in its way.
fn Cards.offer(edit self, happening: Happening, tick: Int) {
  if @current is some(card) and card.outranks(happening, tick) { return }
  if @is_thanking(tick) or (@has_an_urgent_debt(tick) and not is_a_miss(happening)) {
    return @postpone(happening)
  }

  @current = Card { about: happening, words: script.line(happening, @apologies), since: tick }
  if happening is :splashed(_) { @apologies += 1 }
}

// Thanks have a line of their own. Of two other cards the weightier wins, as it would on the
// screen.
fn Cards.postpone(edit self, happening: Happening) {
  if happening is :fed(_) { return }
  if @postponed is some(other) and importance(other) >= importance(happening) { return }
  @postponed = happening
}

fn Cards.is_thanking(self, tick: Int) -> Bool {
  @current is some(card) and card.about is :fed(_) and not card.has_been_read(tick)
}

fn Cards.has_an_urgent_debt(self, tick: Int) -> Bool {
  @owed is some(debt) and tick - debt.since >= urgent_ticks
}

fn is_a_miss(happening: Happening) -> Bool { happening is :splashed(_) | :bumped(_) | :half_fed }

fn Card.has_been_said(self, tick: Int) -> Bool { tick - @since >= saying_ticks }

fn Card.has_been_read(self, tick: Int) -> Bool { tick - @since >= reading_ticks }

fn Card.outranks(self, happening: Happening, tick: Int) -> Bool {
  if @about is :began(_) { return false }

  // Advice stays for its whole time, since it takes longer to follow than a joke.
  patience = if @about is :pan_is_low { showing_ticks } else { reading_ticks }
  tick - @since < patience and importance(@about) >= importance(happening)
}
