// What's on the screen, and every way that it can change.
import ./band
import ./controls
import ./records
import ./rules/reels { Reel }
import ./rules/showing { Showing }
import ./speaker

// Behind the opening titles, the head waiter plays the first reel over and over.
pub type Screen = titles | playing | interval | photograph

pub var screen = Screen.titles
pub var film = Showing.by_head_waiter(:reel(:one))

pub fn advance(seconds: F64) {
  match @screen {
    :titles => {
      _ = @film.advance(seconds, controls.steering)
      if @film.has_ended() { show_titles() }
    }
    :playing => {
      beats = @film.beats()
      for happening in @film.advance(seconds, controls.steering) {
        if happening is :ended(_) { award_stars() }
        band.react(happening)
      }

      if @film.beats() > beats { band.play_beat(beats) }
      if @film.has_ended() { cut_to(:photograph) }
    }
    :interval | :photograph => return
  }
}

// Stars and time are settled once the steering ends, and the player may not stay for the photograph.
fn award_stars() {
  if @film.is_taped() { return }
  records.award(@film.crossing.played_out())
}

fn cut_to(next: Screen) {
  @screen = next
  controls.let_go()
  if next == :playing { speaker.tune_up() }
}

pub fn show_titles() {
  @film = Showing.by_head_waiter(:reel(:one))
  cut_to(:titles)
}

pub fn play(reel: Reel) {
  @film = Showing.for_player(:reel(reel))
  cut_to(:playing)
}

pub fn watch(reel: Reel) {
  @film = Showing.by_head_waiter(:reel(reel))
  cut_to(:playing)
}

pub fn pause() {
  if @screen == :playing { cut_to(:interval) }
}

pub fn resume() {
  if @screen == :interval { cut_to(:playing) }
}

// A key that's let go in another window is never reported, and the ferry shouldn't dock unwatched.
task pause_when_left {
  loop {
    await Window.wait_for(["blur", "visibilitychange"])
    pause()
  }
}
