// What's on the screen, and every way that it can change.
import ./controls
import ./rules/reels { Reel }
import ./rules/showing { Showing }

// Behind the opening titles, the head waiter plays the first reel over and over.
pub type Screen = titles | playing | interval | photograph

pub var screen = Screen.titles
pub var film = Showing.by_head_waiter(:one)

pub fn advance(seconds: F64) {
  if @screen is :interval | :photograph { return }
  @film.advance(seconds, controls.steering)
  if not @film.has_ended() { return }
  if @screen == :titles { show_titles() } else { cut_to(:photograph) }
}

fn cut_to(next: Screen) {
  @screen = next
  controls.let_go()
}

pub fn show_titles() {
  @film = Showing.by_head_waiter(:one)
  cut_to(:titles)
}

pub fn play(reel: Reel) {
  @film = Showing.for_player(reel)
  cut_to(:playing)
}

pub fn watch(reel: Reel) {
  @film = Showing.by_head_waiter(reel)
  cut_to(:playing)
}

pub fn pause() {
  if @screen == :playing { cut_to(:interval) }
}

pub fn resume() {
  if @screen == :interval { cut_to(:playing) }
}

// A key that's let go in another window is never reported, and the ferry shouldn't dock unwatched.
task pause_when_left {
  loop {
    await Window.wait_for(["blur"])
    pause()
  }
}
