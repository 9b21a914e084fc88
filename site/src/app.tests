import test_tabs { css, open_tab }

test "the pond is painted" with test_tabs {
  tab = open_tab("/")
  test_tabs.wait(100ms)
  water = tab.color_at(css("canvas"), 400.0, 5.0)
  expect water.a == 255 and water.b > water.r
}
