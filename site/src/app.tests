import test_tabs { css, open_tab }

test "a pale deck is drawn on a dark sea" with test_tabs {
  tab = open_tab("/")
  expect tab.color_at(css("canvas"), 660.0, 600.0).r > 160
  expect tab.color_at(css("canvas"), 20.0, 400.0).r < 120
}

test "the vicar stands at the starboard rail, in black" with test_tabs {
  expect open_tab("/").color_at(css("canvas"), 975.0, 435.0).r < 50
}
