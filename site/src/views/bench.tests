// Tests of when a press on the dish uses a tool, and where.
import test_tabs { BrowserTab, css, wait }
import ../helpers {
  drag, lace_line, number_in, open_bare_dish, open_saved, saved_dish, silken_doily, strand_count,
}
import ../rules/geometry { Point }

with test_tabs

fn open_doily_with_knife(width: Int, height: Int) -> BrowserTab {
  tab = open_saved(silken_doily())
  tab.resize(width, height)
  tab.click("Knife")
  tab
}

fn expect_lace(tab: BrowserTab, strands: Int, eyelets: Int) {
  expect strand_count(saved_dish(tab).silk.widths) == strands
  expect lace_line(tab).contains(" {eyelets} eyelets")
}

// The place on the dish that's behind a button's middle.
fn place_behind(tab: BrowserTab, button: Str) -> Point {
  (box, surface) = (tab.bounding_box(button), tab.bounding_box(css("#surface")))
  Point {
    x: (box.x + box.width / 2.0 - surface.x) * 80.0 / surface.width - 40.0,
    y: (box.y + box.height / 2.0 - surface.y) * 80.0 / surface.width - 40.0,
  }
}

test "a double click on Cancel doesn't cut the doily, and a touch a second later does" {
  set_time_limit(180s)
  (question, width, height) = each(("Lift the lace", 1920, 1080), ("Start a clean dish", 1280, 800))
  tab = open_doily_with_knife(width, height)
  tab.click(question)
  behind = place_behind(tab, "Cancel")
  tab.click("Cancel")
  wait(150ms)
  drag(tab, [(behind.x, behind.y)])
  expect not tab.is_visible("Cancel") and saved_dish(tab).ground.grooves.is_empty()
  expect_lace(tab, 2075, 128)
  wait(1s)
  drag(tab, [(0.0, -34.0)])
  expect_lace(tab, 2069, 127)
}

test "two quick clicks on the dish itself both count" {
  tab = open_bare_dish()
  drag(tab, [(-20.0, 10.0)])
  wait(150ms)
  drag(tab, [(-20.0, 10.0)])
  expect number_in(tab, "#served") == 60
}
