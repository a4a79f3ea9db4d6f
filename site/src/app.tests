import test_tabs { css, open_tab, wait }

test "the page draws a sky and a face" with test_tabs {
  tab = open_tab("/")
  wait(100ms)
  sky = tab.color_at(css("#face"), 5.0, 5.0)
  expect sky.a == 255 and sky.b > sky.r
}
