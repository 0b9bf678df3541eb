import test_tabs { css, open_tab, wait }

test "the mold is drawn in yellow, in the middle of the dish" with test_tabs {
  tab = open_tab("/")
  wait(1s)
  middle = tab.bounding_box(css("#mold")).width / 2.0
  color = tab.color_at(css("#mold"), middle, middle)
  expect color.a > 100 and color.r > 200 and color.b < 120
  expect tab.color_at(css("#mold"), middle, 60.0).a == 0
}
