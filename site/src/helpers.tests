// Steps and questions that the page's tests share. Places are in the dish's own units.
import test_tabs { BrowserTab, TestColor, css, open_tab, wait }

pub fn open_page() -> BrowserTab {
  tab = open_tab("/")
  tab.set_frame_rate(1)
  tab
}

pub fn point_at(tab: BrowserTab, x: F64, y: F64) { tab.point_at(css("#surface"), x, y) }

pub fn drag(tab: BrowserTab, places: [(F64, F64)]) {
  for index, (x, y) in places {
    point_at(tab, x, y)
    if index == 0 { tab.pointer_down() }
  }

  tab.pointer_up()
}

pub fn color_at(tab: BrowserTab, canvas: Str, x: F64, y: F64) -> TestColor {
  scale = tab.bounding_box(css(canvas)).width / 80.0
  tab.color_at(css(canvas), (x + 40.0) * scale, (y + 40.0) * scale)
}

pub fn is_cut_at(tab: BrowserTab, x: F64, y: F64) -> Bool {
  wait(1s)
  color_at(tab, "#paper", x, y).a == 0
}
