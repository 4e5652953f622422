import test_tabs { css, open_tab }

test "the day begins under a dawn sky" with test_tabs {
  tab = open_tab("/")
  sky = tab.color_at(css(".lake"), 900.0, 5.0)
  expect sky.b > sky.r and sky.a == 255
}
