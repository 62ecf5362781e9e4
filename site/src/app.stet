// Soup for the Wedding Ferry: a silent comedy in four reels, and 400 private charters.
import icons { Icon }
import widgets/shortcuts { Command }
import widgets/tooltips

import ./captions
import ./chooser { Chooser }
import ./closing { Closing }
import ./controls
import ./game
import ./menus
import ./projector { Projector }
import ./records
import ./speaker { Speaker, WebAudio }
import ./tally { Tally }

with Speaker = WebAudio {}

type Shortcut = pause | mute

const commands = [
  Command { id: Shortcut.pause, label: "Pause", keys: "p" },
  Command { id: Shortcut.pause, label: "Pause", keys: "escape" },
  Command { id: Shortcut.mute, label: "Mute", keys: "m" },
]

var listener = shortcuts.Listener()

fn press_key(event: KeyEvent) {
  if game.screen == :playing { controls.press_key(event) }
  if event.repeat { return }
  shortcut = @listener.press(event, commands) else return
  match shortcut {
    :pause => game.pause()
    :mute => records.toggle_sound()
  }
}

view Page() {
  <main class="cinema dark" on.keydown={press_key(event)} on.keyup={controls.release_key(event)}>
    if game.screen != :photograph { <Projector/> }
    match game.screen {
      :titles => <menus.Titles/>
      :charters => <Chooser/>
      :playing | :interval => <UnderWay/>
      :photograph => <Closing/>
    }
    if game.screen != :photograph { <Toolbar/> }
    <tooltips.Tooltips/>
  </main>
}

view UnderWay() {
  <Tally/>
  <captions.TitleCard/>
  <captions.Prompter/>
  <controls.Joystick/>
  if game.film.is_taped() {
    <button class="primary take-over" on.click={game.play(game.film.crossing.wedding)}>
      "Try it yourself"
    </button>
  }
  if game.screen == :interval { <menus.Interval/> }
}

view Toolbar() {
  <div class="toolbar">
    <button
      class="icon"
      aria-label="Mute"
      aria-pressed={records.is_muted}
      data-tip="Mute"
      data-tip-keys="M"
      on.click={records.toggle_sound()}
    >
      <Icon name={if records.is_muted { icons.volume_x } else { icons.volume_2 }}/>
    </button>
    if game.screen is :playing | :interval {
      <button
        class="icon"
        aria-label="Pause"
        data-tip="Pause"
        data-tip-keys="P"
        on.click={game.pause()}
      >
        <Icon name={icons.pause}/>
      </button>
    }
  </div>
}
