// Steps that the page's tests share.
import test_tabs { BrowserTab, TestColor, css, open_tab, wait }

// A small window is quick to draw. At ten frames a second, each 100 ms of a test is six ticks.
pub fn start(reel: Str = "Reel one") -> BrowserTab {
  tab = open_tab("/")
  tab.resize(640, 400)
  tab.set_frame_rate(10)
  wait(200ms)
  tab.click(reel)
  tab
}

pub fn hold(tab: BrowserTab, key: Str, time: Duration) {
  tab.key_down(key)
  wait(time)
  tab.key_up(key)
}

pub fn swerve(tab: BrowserTab, toward: Str, away: Str) {
  hold(tab, toward, 500ms)
  hold(tab, away, 400ms)
  wait(1500ms)
}

pub fn serve_the_vicar(tab: BrowserTab) {
  hold(tab, "up", 1700ms)
  swerve(tab, "right", "left")
}

// The servings in the pan, the guests fed and the time left.
pub fn figures(tab: BrowserTab) -> List<Text> { tab.texts(css(".tally dd")) }

pub fn is_soup(color: TestColor) -> Bool { color.r > color.g + 70 }
