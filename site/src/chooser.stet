// Choosing a private charter by its number.
import icons { Icon }

import ./game
import ./records
import ./rules/charters
import ./rules/wedding { Wedding }
import ./wording

pub view Chooser() {
  var entry = "{records.all.charter_to_offer()}"
  live chosen = charters.parse(@entry).map(number => Wedding.charter(number))

  // From an entry that's no charter's, a step goes back to the one on offer.
  fn step(by: Int) {
    stepped = charters.parse(@entry).map(number => (number - 1 + by).floor_mod(charters.count) + 1)
    @entry = "{stepped else records.all.charter_to_offer()}"
  }

  fn press_key(event: KeyEvent) {
    if event.ctrl or event.meta or event.alt { return }
    match event.key {
      "ArrowUp" => step(1)
      "ArrowDown" => step(-1)
      "ArrowRight" if not event.in_text_field => step(1)
      "ArrowLeft" if not event.in_text_field => step(-1)
      else => return
    }

    event.prevent_default()
  }

  <form
    class="titles chooser ornate"
    on.keydown={press_key(event)}
    on.submit={if @chosen is some(wedding) { game.play(wedding) }}
  >
    <hgroup>
      <p>"{records.all.charters_won()} of {charters.count} with three stars"</p>
      <h1>"Private Charters"</h1>
    </hgroup>
    <div class="stepper">
      <button type="button" class="icon" aria-label="Previous number" on.click={step(-1)}>
        <Icon name={icons.chevron_left}/>
      </button>
      <input
        inputmode="numeric"
        autocomplete="off"
        aria-label="Charter number"
        aria-invalid={@chosen is none}
        value={edit @entry}
      />
      <button type="button" class="icon" aria-label="Next number" on.click={step(1)}>
        <Icon name={icons.chevron_right}/>
      </button>
    </div>
    <div class="particulars" role="status">
      if @chosen is some(wedding) {
        <Particulars wedding={wedding}/>
      } else {
        <p>"Charters run from 1 to {charters.count}."</p>
      }
    </div>
    <div class="choices">
      <button class="primary" autofocus disabled={@chosen is none}>"Set sail"</button>
      <button
        type="button"
        disabled={@chosen is none}
        on.click={if @chosen is some(wedding) { game.watch(wedding) }}
      >
        "Watch the head waiter"
      </button>
      <button type="button" on.click={game.show_titles()}>"All reels"</button>
    </div>
  </form>
}

view Particulars(wedding: Wedding) {
  live stars = records.all.stars(wedding)

  <h2>{wedding.title()}</h2>
  <p>"{wedding.setting().weather} · {wedding.party().guests().size} guests"</p>
  <p>
    <span role="img" aria-label="Best: {@stars} of 3 stars">{wording.stars(@stars)}</span>
    if records.all.time(wedding) is some(time) {
      " · Best time {wording.time(time)}"
    } else {
      " · No time yet"
    }
  </p>
}
