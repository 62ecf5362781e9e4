// The opening titles, and the interval.
import widgets/dialog
import widgets/shortcuts

import ./game
import ./records
import ./rules/reels { Reel }
import ./rules/wedding { Wedding }
import ./wording

pub view Titles() {
  <section class="titles ornate">
    <hgroup>
      <p>"A silent comedy in four reels"</p>
      <h1><span class="soup">"Soup "</span><small>"for the "</small>"Wedding Ferry"</h1>
    </hgroup>
    <p>
      "The ladle has gone overboard, and you need both hands for the pan. Serve every guest by "
      "well-aimed spills, and bring two servings to the couple at the bow."
    </p>
    <ol class="programme">
      for reel in Reel.all { <li><Billing wedding={:reel(reel)}/></li> }
    </ol>
    <div class="extras">
      <button on.click={game.show_charters()}>"Private charters"</button>
      <button class="link" on.click={game.watch(:reel(:one))}>"Watch the head waiter"</button>
    </div>
  </section>
}

view Billing(wedding: Wedding) {
  live guests = wedding.party().guests().size
  live stars = records.all.stars(wedding)
  live time = records.all.time(wedding).map(tenths => wording.time(tenths))
  live and_time = @time.map(time => ", in {time}") else ""

  <button
    class="plain"
    aria-label={wedding.numbered()}
    aria-description="{wedding.title()}. Best: {@stars} of 3 stars{@and_time}."
    autofocus={wedding == :reel(:one)}
    on.click={game.play(wedding)}
  >
    <small>"{wedding.numbered()} · {wedding.setting().weather} · {@guests} guests"</small>
    <strong>{wedding.title()}</strong>
    if @time is some(time) { <span class="best-time">{time}</span> }
    <span class="best">{wording.stars(@stars)}</span>
  </button>
}

// A key never leaves a dialog, so the page's shortcuts don't hear it.
fn press_key(event: KeyEvent) {
  if event.repeat { return }
  match shortcuts.keys_of(event) {
    "p" => game.resume()
    "m" => records.toggle_sound()
    else => return
  }
}

pub view Interval() {
  live wedding = game.film.crossing.wedding

  <dialog.Dialog
    class="ornate interval"
    aria-label="Interval"
    on.close={game.resume()}
    on.keydown={press_key(event)}
  >
    <hgroup><p>"{@wedding.numbered()} · {@wedding.title()}"</p><h2>"Interval"</h2></hgroup>
    <dl class="advice">
      <dt>"Steer"</dt>
      <dd>"with the arrow keys or WASD, or drag anywhere."</dd>
      <dt>"Serve"</dt>
      <dd>
        "by drawing level with a bowl, running at it, and swerving away. A low pan needs a step the other way first."
      </dd>
      <dt>"Calm"</dt>
      <dd>"the slosh by stepping the way that it’s going, on the beat."</dd>
    </dl>
    <div class="choices">
      <button class="primary" autofocus on.click={game.resume()}>"Carry on"</button>
      <button on.click={game.play(@wedding)}>"Start again"</button>
      if not game.film.is_taped() {
        <button on.click={game.cut_short()}>"Photograph now"</button>
      }
      <button on.click={game.watch(@wedding)}>"Watch the head waiter"</button>
      if @wedding is :charter(_) {
        <button on.click={game.show_charters()}>"Private charters"</button>
      }
      <button on.click={game.show_titles()}>"All reels"</button>
    </div>
  </dialog.Dialog>
}
