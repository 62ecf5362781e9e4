// The end of a crossing: the photograph, the verdict, and where all the soup went.
import browser

import ./game
import ./picture/pen { Pen, Spot }
import ./picture/photograph
import ./records
import ./rules/race { Tenths }
import ./rules/verdict { Star }
import ./wording

// The print has this many pixels to each of the photograph's, to look sharp when it's saved.
const sharpness = 1.5

fn develop(canvas: HTMLCanvasElement) {
  canvas.width = photograph.width * sharpness
  canvas.height = photograph.height * sharpness
  ink = Pen { context: canvas.get_context("2d") else return }
  ink.at(Spot { scale: sharpness }, () => photograph.draw(ink, game.film.crossing))
}

fn save_print() {
  canvas = document.element("canvas#photograph")
  png = await canvas.blob("image/png") else return
  Files.download(File([png], "wedding-photograph.png", type: "image/png"))
}

pub view Closing() {
  live stains = game.film.crossing.soup.stains.size.with_noun("stain", "stains")

  // Focusing a button scrolls a small window down to it, and away from the photograph.
  task start_at_the_top {
    await next_draw()
    Window.scroll("closing", 0, 0)
  }

  <section id="closing" class="closing">
    <canvas
      id="photograph"
      class.fades-in={game.film.has_ended()}
      role="img"
      aria-label="The wedding photograph, with {@stains}"
      on.mount={develop(element)}
    ></canvas>
    <div class="ornate verdict">
      <Verdict/>
      <Dues/>
      if race.time(game.film.crossing) is some(time) { <Race time={time}/> }
      <Account/>
      <Choices/>
    </div>
  </section>
}

table headline(stars: Int) -> Str {
  3    => "A Triumph of Catering"
  2    => "A Qualified Success"
  1    => "A Day to Remember"
  else => "Our Sincere Apologies"
}

view Verdict() {
  live hungry = game.film.crossing.hungry_guests().map(guest => guest.title).join(" · ")

  <hgroup>
    <p>
      if game.film.is_taped() {
        "Served by the head waiter"
      } else {
        "The end of {game.film.crossing.wedding.numbered().lower_ascii()}"
      }
    </p>
    <h2>{headline(verdict.stars(game.film.crossing))}</h2>
  </hgroup>
  <ul class="stars">
    for star in Star.all {
      is_earned = verdict.has_earned(game.film.crossing, star)
      <li class.earned={is_earned}>
        <span role="img" aria-label={if is_earned { "Earned:" } else { "Missed:" }}>
          if is_earned { "★" } else { "☆" }
        </span>
        " {star.title}"
      </li>
    }
  </ul>
  if not @hungry.is_empty() { <p class="hungry">"Still hungry: {@hungry}"</p> }
}

// The thanks and the apology that "Photograph now" left no time for.
view Dues() {
  live lines = game.film.dues.lines()

  if not @lines.is_empty() {
    <div class="dues">
      for line in @lines { <p>{line}</p> }
    </div>
  }
}

view Race(time: Tenths) {
  live wedding = game.film.crossing.wedding
  live to_beat = race.head_waiters_time(@wedding)

  <dl class="race">
    if not game.film.is_taped() {
      <div><dt>"Your time"</dt><dd>{wording.time(time)}</dd></div>
      if records.all.time(@wedding) is some(best) {
        <div><dt>"Your best"</dt><dd>{wording.time(best)}</dd></div>
      }
    }
    <div><dt>"Head waiter"</dt><dd>{wording.time(@to_beat)}</dd></div>
  </dl>
  if time < @to_beat { <p class="faster">"Faster than the head waiter!"</p> }
}

view Account() {
  live drops = verdict.account(game.film.crossing.soup)

  <dl class="account">
    <dt>"In bowls"</dt><dd>{wording.exact_servings(@drops.in_bowls)}</dd>
    <dt>"In the pan"</dt><dd>{wording.exact_servings(@drops.in_pan)}</dd>
    <dt>"On the party"</dt><dd>{wording.exact_servings(@drops.on_people)}</dd>
    <dt>"On the deck"</dt><dd>{wording.exact_servings(@drops.on_deck)}</dd>
    <dt>"Lost at sea"</dt><dd>{wording.exact_servings(@drops.at_sea)}</dd>
    <dt>"Servings in all"</dt><dd>{wording.exact_servings(@drops.total())}</dd>
  </dl>
}

view Choices() {
  live wedding = game.film.crossing.wedding

  <div class="choices">
    if game.film.is_taped() {
      <button class="primary" autofocus on.click={game.play(@wedding)}>"Try it yourself"</button>
    } else if @wedding.next() is some(next) {
      <button class="primary" autofocus on.click={game.play(next)}>
        if next is :reel(_) { "Next reel" } else { "Next charter" }
      </button>
      <button on.click={game.play(@wedding)}>"Cross again"</button>
    } else {
      <button class="primary" autofocus on.click={game.play(@wedding)}>"Cross again"</button>
    }
    <button on.click={await save_print()}>"Save photograph"</button>
    if @wedding is :reel(:four) | :charter(_) {
      <button on.click={game.show_charters()}>"Private charters"</button>
    }
    <button on.click={game.show_titles()}>"All reels"</button>
  </div>
}
