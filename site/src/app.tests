import test_tabs { css, open_tab, wait }

test "the film opens on a gray deck and a pan of red soup" with test_tabs {
  tab = open_tab("/")
  wait(100ms)
  pan = tab.color_at(css(".deck"), 640.0, 415.0)
  plank = tab.color_at(css(".deck"), 400.0, 700.0)
  expect pan.r > 180 and pan.g < 70
  expect plank.r > 120 and plank.r == plank.g == plank.b
}
