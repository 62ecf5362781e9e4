import ./cast { Role }
import ./helpers {
  Run, all_charters, apologises_for_a_miss, during, expect_thanks, feed_all, is_an_apology, runs,
  to_and_fro, to_the_end, watch, wild_steering,
}
import ./race
import ./verdict
import ./reels { Reel }

fn shown(wedding: Wedding, keys: [Steering]) -> Showing {
  var showing = Showing.for_player(wedding)
  _ = watch(edit showing, keys, it => it.crossing.tick)
  showing
}

fn swerve_at(frames_a_second: Int) -> Crossing {
  var showing = Showing.for_player(:reel(:four))
  for steering in [
    Steering { helm: :starboard },
    Steering { helm: :port },
    Steering {},
    Steering {},
    Steering {},
  ] {
    for _ in 0..frames_a_second / 2 { _ = showing.advance(1.0 / F64(frames_a_second), steering) }
  }

  showing.crossing
}

test "every drop lands in the same place at any frame rate" {
  expected = swerve_at(60)
  expect expected.tick == 150 and expected.soup.stains.size >= 25
  expect swerve_at(each(4, 24, 30, 90, 120, 144)) == expected
}

test "at any frame rate, a minute of wild steering gives just what the rules give tick by tick" {
  (reel, frames_a_second) = (Reel.all[each(0..4)], each(4, 24, 60, 144))
  var showing = Showing.for_player(:reel(reel)), expected = Crossing(:reel(reel))
  keys = wild_steering(1, 3600)
  for tick in 0..3600 by 30 {
    for _ in 0..30 { expected.step(keys[tick]) }
    for _ in 0..frames_a_second / 2 { _ = showing.advance(1.0 / F64(frames_a_second), keys[tick]) }
  }

  expect expected.soup.stains.size > 100 and showing.crossing == expected
}

test "a stall counts as a quarter of a second" {
  var showing = Showing.for_player(:reel(:one))
  _ = showing.advance(30.0, Steering {})
  expect showing.crossing.tick == 15
}

test "the head waiter takes no notice of the player's keys" {
  var showing = Showing.by_head_waiter(:reel(:one))
  for _ in 0..20 { _ = showing.advance(0.25, Steering { helm: :port }) }
  expect showing.crossing.soup.has_fed(:vicar)
}

// The cards that go up during the first reel, after the opening one.
fn cards_during(words: Str) -> List<Text> {
  runs(during(:reel(:one), tapes.unwind(words), it => it.card()))[1..].map(run => run.words)
}

test cards_during {
  "R100 L30 W120"    => ["We apologise to the herring."]
  "U102 R66 L24 W90" => ["We beg the vicar’s forgiveness. He is obliged to give it."]
  "U420"             => ["“Excuse me!” It was not that kind of waltz."]
  "W10900"           => ["We regret that the ferry has arrived before the soup."]
}

test "the stains of a bump into a guest get their apology" {
  expect cards_during("U100 W20 R104 L8 W300") == ["Beg pardon. Service is best from a distance."]
}

test "a cook who runs under his own throw wears it, and the vicar stays hungry" {
  keys = "U100 W20 R36 L12 R48 W200"
  drops = shown(:reel(:one), tapes.unwind(keys)).crossing.soup
  expect not drops.has_fed(:vicar) and drops.pan == 335
  expect drops.stains.size >= 18 and drops.stains.all(stain => stain.surface == :person(:cook))
  expect cards_during(keys).has("The cook apologises to the cook.")
}

test "a miss that lands during the advice about a low pan gets its apology afterward" {
  [.., advice, apology] =
    cards_during("R30 L30 W300 ".repeat(5) + "W60") else panic("expected cards")
  expect advice.starts_with("The pan runs low!") and is_an_apology(apology)
}

test "a miss that lands as the ferry docks gets its apology" {
  expect cards_during("W10740 R30 L30 W190") == [
    "We regret that the ferry has arrived before the soup.",
    "The management apologises to the deck.",
  ]
}

test "however wild the crossing, each stain soon gets an apology that there's time to read" {
  var showing = Showing.for_player(:reel(Reel.all[each(0..4)]))
  var apologised_for = 0
  var reading = 0
  var waiting = 0
  keys = wild_steering(each(0..8), 15000)
  for (card, stains) in watch(edit showing, keys, it => (it.card(), it.crossing.soup.stains.size)) {
    reading = if apologises_for_a_miss(card) { reading + 1 } else { 0 }
    if reading >= 90 { apologised_for = stains }
    waiting = if apologised_for < stains { waiting + 1 } else { 0 }
    expect waiting < 600
  }

  expect showing.has_ended() and apologised_for == showing.crossing.soup.stains.size > 100
}

test "the head waiter's showing of each reel ends with three stars" {
  var showing = Showing.by_head_waiter(:reel(Reel.all[each(0..4)]))
  for _ in 0..400 { _ = showing.advance(0.25, Steering {}) }
  expect showing.has_ended() and verdict.stars(showing.crossing) == 3
}

test "the film ends two seconds after the ferry docks" {
  var showing = Showing.for_player(:reel(:one))
  for quarter in 1..=182 * 4 {
    _ = showing.advance(0.25, Steering {})
    expect showing.has_ended() == (quarter == 182 * 4)
  }
}

// Plays until the photograph, and returns the cards that were seen and the guests who were fed.
fn watch_to_the_end(edit showing: Showing, keys: [Steering]) -> (List<Run>, List<Role>) {
  var fed = List<Role>()
  screens = watch(edit showing, to_the_end(keys), it => {
    fed += it.crossing.party.guests()
      .filter(guest => it.crossing.soup.bowl(guest) >= 20 and not fed.has(guest))
    it.card()
  })

  expect showing.has_ended()
  (runs(screens), fed)
}

test "every guest thanks the head waiter, who's still advised about a low pan" {
  (reel, guests, pan) =
    each((Reel.one, 4, 220), (Reel.two, 6, 170), (Reel.three, 7, 150), (Reel.four, 9, 95))
  var showing = Showing.by_head_waiter(:reel(reel))
  (seen, fed) = watch_to_the_end(edit showing, [])
  expect fed.size == guests
  expect_thanks(seen, fed)

  advice = seen.filter(run => run.words.starts_with("The pan runs low!"))
  expect advice.size == (if reel == :one { 0 } else { 1 }) and advice.all(run => run.ticks == 210)
  expect showing.crossing.soup.pan == pan and showing.crossing.soup.stains.is_empty()
}

test "the photograph waits for the thanks of a guest who's fed as the ferry docks" {
  var showing = Showing.for_player(:reel(:one))
  keys = tapes.unwind("U100 W{each(10560, 10600, 10630)} R34 L28")
  (seen, fed) = watch_to_the_end(edit showing, keys)
  expect fed == [:vicar] and seen.any(run => run.words.contains("has arrived") and run.ticks >= 90)
  expect_thanks(seen, fed)
}

test "however wild the crossing, everyone who's fed is thanked before the photograph" {
  set_time_limit(3m)
  reel = Reel.all[each(0..4)]
  var servings = 0
  for seed in 0..40 {
    var showing = Showing.for_player(:reel(reel))
    (seen, fed) = watch_to_the_end(edit showing, wild_steering(seed, 15000))
    expect_thanks(seen, fed)
    servings += fed.size
  }

  expect servings >= 4
}

// The ticks of the first reel at which something is so.
fn ticks_when(words: Str, is_so: fn(Showing) -> Bool) -> List<Int> {
  during(:reel(:one), tapes.unwind(words), it => (it.crossing.tick, is_so(it)))
    .filter(it => it.1)
    .map(it => it.0)
}

fn span(first: Int, count: Int) -> List<Int> { List.filled_by(count, index => first + index) }

test "the reminder shows at once beside the captain's thanks, until the cook reaches the couple" {
  keys = "W120 U600 W20 L34 R28 W30 U200"
  expect ticks_when(keys, it => it.card() == script.line(:fed(:captain), 0)) == span(874, 111)
  expect ticks_when(keys, it => it.reminder() is not none) == span(885, 100)
  expect ticks_when(keys, it => it.crossing.stage == :at_the_bow).first() == 985
}

test "a cook who turns back has time to read the reminder, and gets another when he returns" {
  keys = "W120 U600 W20 L34 R28 W30 U53 D30 W200 U40 W200"
  expect ticks_when(keys, it => it.reminder() is not none) == span(885, 150) + span(1139, 150)
}

test "a charter's opening card gives its number and title" {
  var showing = Showing.for_player(:charter(1))
  _ = showing.advance(0.1, Steering {})
  expect showing.card() == "Charter 1: Mabel Weds Horace"
}

// Watches the head waiter up to the photograph.
fn expect_a_faultless_showing(wedding: Wedding) {
  var showing = Showing.by_head_waiter(wedding)
  var signs = List<Sign?>(), cued = List<Role>()
  screens = watch(edit showing, to_the_end(), it => {
    expect it.reminder() is none and it.crossing.cook.bump is none
    is_new_cue = it.sign() == :swerve and signs[signs.size - 1] != :swerve
    if is_new_cue and it.aim()?.feeds is some(guest) and not cued.has(guest) {
      for ticks in 1..=18 { expect signs[signs.size - ticks] == :ready(ticks) }
      cued.push(guest)
    }

    signs.push(it.sign())
    it.card()
  })

  expect showing.has_ended()
  expect cued == wedding.party().guests() and verdict.stars(showing.crossing) == 3
  expect_thanks(runs(screens), cued)
}

test "in every charter, the head waiter gets both signs and thanks at each guest, and three stars" {
  set_time_limit(10m)
  for wedding in all_charters { expect_a_faultless_showing(wedding) }
}

fn photographed(take showing: Showing) -> Crossing {
  showing.cut_short()
  showing.crossing
}

test "soup that's in the air when a crossing is cut short still feeds the vicar" {
  showing = shown(:reel(:one), tapes.unwind("U100 W20 R34 L28 W20"))
  expect showing.crossing.soup.flying.size == 25
  ended = photographed(showing)
  expect ended.soup.bowl(:vicar) == 25 and ended.soup.pan == 335
}

test "the rest of a tongue stays in the pan when a crossing is cut short" {
  showing = shown(:reel(:one), tapes.unwind("U100 W20 R34 L20"))
  thrown = showing.crossing.soup.flying.size
  expect showing.crossing.cook.tongue is not none and 0 < thrown < 20
  ended = photographed(showing)
  expect ended.soup.bowl(:vicar) == thrown and ended.soup.pan == 360 - thrown
}

test "a tick short of the couple there's one star and no time, and a tick later there's all" {
  keys = tapes.unwind("{feed_all} W30 U156")
  (ticks, stars, time, in_bowls) = each((1388, 1, none, 100), (1389, 3, some(231), 140))
  ended = photographed(shown(:reel(:one), keys[..ticks]))
  expect verdict.stars(ended) == stars and race.time(ended) == time
  expect ended.soup.in_bowls() == in_bowls
}

test "once the steering has ended, cutting a crossing short changes nothing about how it ends" {
  showing = shown(:reel(:one), tapes.unwind(each("U830", "U900", "W10740 R30 L30")))
  expect showing.crossing.stage != :under_way
  expect photographed(showing) == showing.crossing.played_out()
}

test "wherever a wild crossing is cut short, the cook stays put, and only the soup in the air moves" {
  set_time_limit(3m)
  wedding: Wedding = each(:reel(:one), :reel(:four), :charter(39), :charter(340))
  var showing = Showing.for_player(wedding), cuts_in_mid_air = 0
  for steering in wild_steering(each(0..3), 2000) {
    _ = showing.advance(1.0 / 60.0, steering)
    now = showing.crossing
    if now.stage != :under_way { break }
    ended = photographed(showing)
    expect ended.is_over() and race.time(ended) is none
    expect ended.cook.at == now.cook.at and ended.soup == now.soup_once_landed()
    if not now.soup.flying.is_empty() { cuts_in_mid_air += 1 }
  }

  expect cuts_in_mid_air > 100
}

// What someone who's watching has been told. `age` is how long the card on the screen has been up.
data Viewer { age: Int = 0, thanked: Set<Role> = Set(), stains_excused: Int = 0 }

fn Viewer.watch(edit self, edit showing: Showing, steering: Steering) {
  (card, stains) = (showing.card(), showing.crossing.soup.stains.size)
  seen = showing.advance(1.0 / 60.0, steering)
  @age += 1
  if @age >= 90 {
    if apologises_for_a_miss(card) { @stains_excused = stains }
    for guest in showing.crossing.party.guests() {
      if card == script.line(:fed(guest), 0) { @thanked.add(guest) }
    }
  }

  // A new miss can put the same words up again.
  is_missed = seen.any(it => it is :splashed(_) | :bumped(_) | :half_fed)
  is_renewed = is_missed and @age >= 100 and apologises_for_a_miss(card)
  if showing.card() != card or is_renewed { @age = 0 }
}

test "wherever a crossing is cut short, the closing card says just what the title cards didn't" {
  set_time_limit(3m)
  wedding: Wedding = each(:reel(:one), :reel(:four), :charter(39))
  var thanks = 0, apologies = 0, silences = 0
  for seed in 0..8 {
    var showing = Showing.for_player(wedding), viewer = Viewer {}
    for steering in to_and_fro(seed) + tapes.unwind("W300") + wild_steering(seed, 300) {
      viewer.watch(edit showing, steering)
      var ended = copy showing
      ended.cut_short()
      (now, last, guests) = (showing.crossing.soup, ended.crossing.soup, wedding.party().guests())
      expect Set.of(ended.dues.thanks).size == ended.dues.thanks.size
      for guest in guests {
        is_due = last.has_fed(guest) and not viewer.thanked.has(guest)
        expect ended.dues.thanks.has(guest) == is_due
      }

      is_cut_off = apologises_for_a_miss(showing.card()) and viewer.age < 90
      if last.stains.size > viewer.stains_excused or is_cut_off {
        expect apologises_for_a_miss(ended.dues.apology)
        apologies += 1
      } else if guests.all(guest => last.has_fed(guest) or last.bowl(guest) == now.bowl(guest)) {
        expect ended.dues.apology is none
        silences += 1
      }

      thanks += ended.dues.thanks.size
    }
  }

  expect thanks > 100 and apologies > 100 and silences > 100
}
