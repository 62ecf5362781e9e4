// The opening titles, and the interval.
import widgets/dialog
import widgets/shortcuts

import ./game
import ./records
import ./rules/reels { Reel }
import ./rules/wedding { Wedding }
import ./wording

pub view Titles() {
  <section class="titles ornate">
    <hgroup>
      <p>"A silent comedy in four reels"</p>
      <h1><span class="soup">"Soup "</span><small>"for the "</small>"Wedding Ferry"</h1>
    </hgroup>
    <p>
      "The ladle has gone overboard, and you need both hands for the pan. Serve every guest by "
      "well-aimed spills, and bring two servings to the couple at the bow."
    </p>
    <ol class="programme">
      for reel in Reel.all {
        <li>
          <button
            class="plain"
            aria-label={wording.numbered(reel)}
            aria-description="{reel.title}. Best: {records.best_stars(reel)} of 3 stars."
            autofocus={reel == :one}
            on.click={game.play(reel)}
          >
            <small>
              "{wording.numbered(reel)} · {reel.weather} · {Wedding.reel(reel).party().guests().size} guests"
            </small>
            <strong>{reel.title}</strong>
            <span class="best">{wording.stars(records.best_stars(reel))}</span>
          </button>
        </li>
      }
    </ol>
    <button class="link" on.click={game.watch(:one)}>"Watch the head waiter"</button>
  </section>
}

// A key never leaves a dialog, so the page's shortcuts don't hear it.
fn press_key(event: KeyEvent) {
  if event.repeat { return }
  match shortcuts.keys_of(event) {
    "p" => game.resume()
    "m" => records.toggle_sound()
    else => return
  }
}

pub view Interval() {
  live reel = game.film.crossing.reel

  <dialog.Dialog
    class="ornate"
    aria-label="Interval"
    on.close={game.resume()}
    on.keydown={press_key(event)}
  >
    <hgroup><p>"{wording.numbered(@reel)} · {@reel.title}"</p><h2>"Interval"</h2></hgroup>
    <dl class="advice">
      <dt>"Steer"</dt>
      <dd>"with the arrow keys or WASD, or drag anywhere."</dd>
      <dt>"Serve"</dt>
      <dd>
        "by drawing level with a bowl, running at it, and swerving away. A low pan needs a step the other way first."
      </dd>
      <dt>"Calm"</dt>
      <dd>"the slosh by stepping the way that it’s going, on the beat."</dd>
    </dl>
    <div class="choices">
      <button class="primary" autofocus on.click={game.resume()}>"Carry on"</button>
      <button on.click={game.play(@reel)}>"Start again"</button>
      <button on.click={game.watch(@reel)}>"Watch the head waiter"</button>
      <button on.click={game.show_titles()}>"All reels"</button>
    </div>
  </dialog.Dialog>
}
