// Steps that the page's tests share.
import test_tabs { BrowserTab, TestColor, becomes_true, css, open_tab, wait }

import ./rules/helpers as crossings
import ./rules/reels { Reel }

const charter_tapes: Str = embed "rules/charter_tapes.txt"

// A small window is quick to draw. At ten frames a second, each 100 ms of a test is six ticks.
pub fn open_titles(frames_a_second: Int = 10) -> BrowserTab {
  tab = open_tab("/")
  tab.resize(640, 400)
  tab.set_frame_rate(frames_a_second)
  wait(2s / frames_a_second)
  tab
}

pub fn start(reel: Reel = :one, frames_a_second: Int = 10) -> BrowserTab {
  tab = open_titles(frames_a_second: frames_a_second)
  tab.click("Reel {reel.name}")
  tab
}

pub fn start_the_head_waiter() -> BrowserTab {
  tab = open_titles()
  tab.click("Watch the head waiter")
  tab
}

pub fn open_charters(frames_a_second: Int = 4) -> BrowserTab {
  tab = open_titles(frames_a_second: frames_a_second)
  tab.click("Private charters")
  tab
}

// What the charters' screen shows: the number, the count of charters won, and the particulars.
pub fn offer(tab: BrowserTab) -> List<Text> {
  [tab.value("Charter number")] + tab.texts(css(".chooser p, .chooser h2"))
}

pub fn sail(tab: BrowserTab, number: Int) {
  tab.type("Charter number", "{number}")
  tab.press("enter")
}

pub fn hold(tab: BrowserTab, key: Str, time: Duration) {
  tab.key_down(key)
  wait(time)
  tab.key_up(key)
}

pub fn swerve(tab: BrowserTab, toward: Str, away: Str) {
  hold(tab, toward, 500ms)
  hold(tab, away, 400ms)
  wait(1500ms)
}

table key_for(letter: u8) -> Str? {
  'U'  => "up"
  'D'  => "down"
  'L'  => "left"
  'R'  => "right"
  else => none
}

// Plays the words of a tape on the keyboard. Each has to last a whole number of frames.
pub fn play(tab: BrowserTab, words: Str) {
  for word in words.words() {
    time = 1s * (word[1..].to_int() else panic("expected a count of ticks")) / 60
    if key_for(word[0]) is some(key) { hold(tab, key, time) } else { wait(time) }
  }
}

// Starts a charter in a window that's quick to draw, and plays its tape on the keyboard.
pub fn copy_the_head_waiter(number: Int) -> BrowserTab {
  tab = open_charters(frames_a_second: 60)
  sail(tab, number)
  tab.resize(64, 40)
  play(tab, charter_tapes.lines()[number - 1])
  tab
}

pub fn serve_the_vicar(tab: BrowserTab) {
  hold(tab, "up", 1700ms)
  swerve(tab, "right", "left")
}

// These keys need every frame, so they're played in a window that's quick to draw.
pub fn feed_the_guests(tab: BrowserTab, then: Str) {
  tab.resize(64, 40)
  play(tab, "{crossings.feed_all} {then}")
}

// The servings in the pan, the guests fed and the time left.
pub fn figures(tab: BrowserTab) -> List<Text> { tab.texts(css(".tally dd")) }

// Returns the account, without its total.
pub fn photograph_now(tab: BrowserTab, width: Int = 640, height: Int = 400) -> List<Text> {
  tab.resize(width, height)
  tab.press("p")
  tab.click("Photograph now")
  expect tab.is_visible(css("#photograph")) and tab.count(css("dialog, .fades-in")) == 0
  tab.texts(css(".account dd"))[..5]
}

pub fn await_the_photograph(tab: BrowserTab, within: Duration = 250s) {
  expect becomes_true(within, () => tab.count(css("#photograph")) == 1)
}

pub fn walk_to_the_photograph(tab: BrowserTab, within: Duration = 250s) {
  tab.key_down("up")
  await_the_photograph(tab, within: within)
  tab.key_up("up")
}

// Throws one tongue to the vicar and one at the deck, and then walks straight to the bow.
pub fn cross_badly(tab: BrowserTab) {
  serve_the_vicar(tab)
  swerve(tab, "left", "right")
  tab.set_frame_rate(4)
  walk_to_the_photograph(tab, within: 30s)
}

// The stars that the closing card gives.
pub fn earned(tab: BrowserTab) -> List<Text> { tab.texts(css(".earned")) }

// Its times, and whether it calls you faster.
pub fn race_results(tab: BrowserTab) -> List<Text> { tab.texts(css(".race dd, .faster")) }

// The same, with each time's label.
pub fn race_card(tab: BrowserTab) -> List<Text> { tab.texts(css(".race dt, .race dd, .faster")) }

// Its thanks and apology.
pub fn dues(tab: BrowserTab) -> List<Text> { tab.texts(css(".verdict .dues p")) }

pub fn is_soup(color: TestColor) -> Bool { color.r > color.g + 70 }

// The photograph is 1260 wide, with a margin of 30.
pub fn color_in_print(tab: BrowserTab, x: F64, y: F64) -> TestColor {
  scale = tab.bounding_box(css("#photograph")).width / 1260.0
  tab.color_at(css("#photograph"), (x + 30.0) * scale, (y + 30.0) * scale)
}

pub fn shows_soup(tab: BrowserTab, x: F64, y: F64) -> Bool { is_soup(color_in_print(tab, x, y)) }
