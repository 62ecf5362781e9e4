// What's on the screen, and every way that it can change.
import ./band
import ./controls
import ./records
import ./rules/showing { Showing }
import ./rules/wedding { Wedding }
import ./speaker

// Behind the titles and the charters, the head waiter plays the first reel over and over.
pub type Screen = titles | charters | playing | interval | photograph

pub var screen = Screen.titles
pub var film = trailer()

fn trailer() -> Showing { Showing.by_head_waiter(:reel(:one)) }

pub fn advance(seconds: F64) {
  match @screen {
    :titles | :charters => {
      _ = @film.advance(seconds, controls.steering)
      if @film.has_ended() { @film = trailer() }
    }
    :playing => {
      beats = @film.beats()
      for happening in @film.advance(seconds, controls.steering) {
        if happening is :ended(_) { record_result() }
        band.react(happening)
      }

      if @film.beats() > beats { band.play_beat(beats) }
      if @film.has_ended() { cut_to(:photograph) }
    }
    :interval | :photograph => return
  }
}

// Stars and time are settled once the steering ends, and the player may not stay for the
// photograph.
fn record_result() {
  if @film.is_taped() { return }
  records.award(@film.crossing.played_out())
}

fn cut_to(next: Screen) {
  @screen = next
  controls.let_go()
  if next == :playing { speaker.tune_up() }
}

pub fn show_titles() {
  @film = trailer()
  cut_to(:titles)
}

pub fn show_charters() {
  @film = trailer()
  cut_to(:charters)
}

pub fn play(wedding: Wedding) {
  @film = Showing.for_player(wedding)
  cut_to(:playing)
}

pub fn watch(wedding: Wedding) {
  @film = Showing.by_head_waiter(wedding)
  cut_to(:playing)
}

pub fn pause() {
  if @screen == :playing { cut_to(:interval) }
}

pub fn resume() {
  if @screen == :interval { cut_to(:playing) }
}

// This is the interval's "Photograph now".
pub fn cut_short() {
  @film.cut_short()
  record_result()
  cut_to(:photograph)
}

// A key that's let go in another window is never reported, and the ferry shouldn't dock unwatched.
task pause_when_left {
  loop {
    await Window.wait_for(["blur", "visibilitychange"])
    pause()
  }
}
