// Steps and questions that the page's tests share. Places are in the dish's own units.
import test_tabs { BrowserTab, TestColor, css, open_tab, wait }

pub fn open_page() -> BrowserTab {
  tab = open_tab("/")
  tab.set_frame_rate(1)
  tab
}

pub fn point_at(tab: BrowserTab, x: F64, y: F64) { tab.point_at(css("#surface"), x, y) }

pub fn drag(tab: BrowserTab, places: [(F64, F64)]) {
  for index, (x, y) in places {
    point_at(tab, x, y)
    if index == 0 { tab.pointer_down() }
  }

  tab.pointer_up()
}

pub fn color_at(tab: BrowserTab, canvas: Str, x: F64, y: F64) -> TestColor {
  scale = tab.bounding_box(css(canvas)).width / 80.0
  tab.color_at(css(canvas), (x + 40.0) * scale, (y + 40.0) * scale)
}

pub fn is_cut_at(tab: BrowserTab, x: F64, y: F64) -> Bool {
  wait(1s)
  color_at(tab, "#paper", x, y).a == 0
}

// The colors along a short line across a place.
pub fn colors_near(tab: BrowserTab, canvas: Str, x: F64, y: F64) -> List<TestColor> {
  List.filled_by(21, index => color_at(tab, canvas, x + F64(index - 10) * 0.15, y))
}

pub fn has_flour_near(tab: BrowserTab, x: F64, y: F64) -> Bool {
  colors_near(tab, "#agar", x, y).any(color => color.r > 120 and color.r > color.b)
}

pub fn number_in(tab: BrowserTab, selector: Str) -> Int {
  [text] = tab.texts(css(selector)) else panic("{selector} should match one element")
  text.replace(",", "").to_int() else panic("{text} should be a number")
}

pub fn has_mold_near(tab: BrowserTab, x: F64, y: F64) -> Bool {
  colors_near(tab, "#mold", x, y).any(color => color.a > 100)
}

pub fn clock(tab: BrowserTab) -> Text { tab.texts(css("[role=timer]")).join("") }

fn sift_and_set_mold(tab: BrowserTab) {
  tab.click("Fetch the sieve")
  tab.click("Sift it all for me")
  wait(2s)
  tab.click("Set it in the middle")
}

pub fn open_growing_doily() -> BrowserTab {
  tab = open_page()
  sift_and_set_mold(tab)
  tab
}

// The only flour is a few specks, which cost more to reach than they're worth.
pub fn open_lean_dish() -> BrowserTab {
  tab = open_page()
  tab.click("Blank")
  drag(tab, [(0.0, 18.0)])
  sift_and_set_mold(tab)
  tab.click("Four days a minute")
  tab
}

// It's 16:00 on the first day, and time is going fast.
pub fn open_grown_doily() -> BrowserTab {
  tab = open_growing_doily()
  tab.click("Four days a minute")
  wait(10300ms)
  tab
}
