import test_tabs { css, wait }
import ../helpers {
  color_at, drag, has_flour_near, has_mold_near, number_in, open_bare_dish, open_growing_doily,
  open_grown_doily, open_page, saved_dish,
}
import ../rules/geometry { Point }

with test_tabs

test "crumbs land all along a drag, and are counted" {
  set_time_limit(120s)
  tab = open_growing_doily()
  tab.click("Pause")
  before = number_in(tab, "#served")
  expect not has_flour_near(tab, 17.0, 0.0)
  drag(tab, [(11.0, 0.0), (24.0, 0.0)])
  wait(1s)
  expect has_flour_near(tab, 17.0, 0.0) and not has_flour_near(tab, -17.0, 0.0)
  expect number_in(tab, "#served") > before
  expect number_in(tab, "#uneaten") == number_in(tab, "#served")
}

test "pinches stop at full heaps, and the lamp stops at the rim" {
  tab = open_bare_dish()
  for _ in 0..3 { drag(tab, [(-20.0, 10.0)]) }
  expect number_in(tab, "#served") == 60
  tab.click("Lamp")
  drag(tab, [(20.0, 0.0), (39.0, 0.0)])
  expect saved_dish(tab).ground.lamp is some(lamp) and lamp.distance_to(Point { x: 36.0 }) < 0.05
}

test "the press that sets the mold doesn't go on to drop crumbs" {
  tab = open_page()
  tab.click("Put the paper away")
  drag(tab, [(0.0, 0.0), (10.0, 0.0)])
  expect tab.is_visible("Crumbs") and number_in(tab, "#served") == 0
}

test "the mold leaves the lamp's light, and comes back for the flour once it's off" {
  set_time_limit(180s)
  tab = open_grown_doily()
  expect has_mold_near(tab, 6.5, -18.5)
  unlit = color_at(tab, "#agar", 9.0, -21.0)
  tab.click("Lamp")
  drag(tab, [(-20.0, 0.0), (6.5, -18.5)])
  wait(10s)
  expect color_at(tab, "#agar", 9.0, -21.0).b > unlit.b + 60
  expect not has_mold_near(tab, 6.5, -18.5) and has_mold_near(tab, -6.5, 18.5)
  tab.click("Switch the lamp off")
  wait(6s)
  expect has_mold_near(tab, 6.5, -18.5)
}

test "a slash through a solid young mold makes two pieces" {
  tab = open_growing_doily()
  wait(4s)
  tab.click("Knife")
  drag(tab, [(-20.0, 0.0), (20.0, 0.0)])
  expect tab.texts(css("#pieces span")) == ["Largest piece", "Severed piece"]
}

// The knife also clips the ends off loops, so there may be more than two pieces.
test "slashed lace stays severed, and loses no crumb" {
  set_time_limit(180s)
  tab = open_grown_doily()
  tab.click("Pause")
  uneaten = number_in(tab, "#uneaten")
  tab.click("Knife")
  drag(tab, [(12.0, -37.0), (12.0, 37.0)])
  expect number_in(tab, "#uneaten") == uneaten
  tab.click("Four days a minute")
  wait(5s)
  expect tab.texts(css("#pieces span"))[..2] == ["Largest piece", "Severed piece"]
  for step in -60..60 { expect color_at(tab, "#mold", 12.0, F64(step) / 2.0).a == 0 }
}
