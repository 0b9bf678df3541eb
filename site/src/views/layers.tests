import test_tabs { BrowserTab, TestColor, role, wait }
import ../helpers {
  color_at, drag, number_in, open_saved, saved_dish, spots_with_crumbs, watch_for_a_second,
}
import ../rules/dish { Dish, pulses_per_day }
import ../rules/geometry { Point }
import ../rules/mesh

with test_tabs

// These are the heights of four rows of the mesh.
const thick_row = -20.8
const thin_row = -10.4
const starving_row = 10.4
const abandoned_row = 20.8

// Lays a vein from west to east across the middle of the dish.
fn lay_vein(edit dish: Dish, y: F64, width: u16, food: u32) {
  start = mesh.sites_around(Point { x: -8.0, y }, 0.5)[0]
  for site in start..=start + 16 { dish.mold.settle(site, food) }
  for site in start..start + 16 { dish.mold.resize_vein(mesh.link(site, 0), width) }
}

// It's one pulse before midnight, and the mold is too old to have any sheet between its veins.
fn four_veins() -> Dish {
  var earlier = Dish(1), dish = Dish(1)
  lay_vein(edit earlier, abandoned_row, 900, 500)
  dish.ground.mark_trails(earlier.mold.widths)
  lay_vein(edit dish, thick_row, 1800, 500)
  lay_vein(edit dish, thin_row, 400, 500)
  lay_vein(edit dish, starving_row, 1800, 100)
  for _ in 0..60 { dish.mold.pay_upkeep() }
  dish.pulses = pulses_per_day - 1
  dish
}

fn cross_section(tab: BrowserTab, canvas: Str, y: F64) -> List<TestColor> {
  List.filled_by(25, index => color_at(tab, canvas, 0.0, y + F64(index - 12) * 0.1))
}

fn most_red(tab: BrowserTab, canvas: Str, y: F64) -> Int {
  cross_section(tab, canvas, y).map(color => color.r * color.a / 255).max() else panic("no colors")
}

test "the dish shows how thick each vein is, which piece is starving and where one has been" {
  tab = open_saved(four_veins())
  wait(2s)
  thick = cross_section(tab, "#mold", thick_row).count(color => color.a > 100)
  thin = cross_section(tab, "#mold", thin_row).count(color => color.a > 100)
  expect thick > 2 * thin and thin > 0
  expect most_red(tab, "#mold", thick_row) == 0xff and most_red(tab, "#mold", starving_row) == 0xc9
  expect most_red(tab, "#mold", abandoned_row) == 0
  expect most_red(tab, "#agar", abandoned_row) == 66 and most_red(tab, "#agar", 0.0) < 40
}

test "a pressed page has the living veins in gold, and the old trail faintly" {
  tab = open_saved(four_veins())
  tab.click("A day a minute")
  wait(200ms)
  tab.click(role(:tab, "Album (1)"))
  tab.click(test_tabs.css(".mount"))
  wait(1s)
  plate = ".close-up canvas"
  for y in [thick_row, thin_row, starving_row] { expect most_red(tab, plate, y) > 230 }
  expect most_red(tab, plate, abandoned_row) == 68 and most_red(tab, plate, 0.0) < 40
}

const meal_reach = 2.5

// The mold is ravenous, and each of its sites has one crumb.
fn open_meal() -> BrowserTab {
  var dish = Dish(1)
  for site in mesh.sites_around(Point {}, meal_reach) {
    dish.mold.settle(site, 100)
    dish.flour.drop_crumb(site)
  }

  open_saved(dish)
}

test "a paused dish doesn't show crumbs that are counted as eaten" {
  tab = open_meal()
  expect spots_with_crumbs(tab, Point {}, meal_reach) == number_in(tab, "#served")
  watch_for_a_second(tab)
  expect number_in(tab, "#eaten") > 0
    and spots_with_crumbs(tab, Point {}, meal_reach) == number_in(tab, "#uneaten")
}

test "however and whenever time stops, the crumbs that are drawn are those on the dish" {
  set_time_limit(180s)
  (step, time) = (each("Pause", "Feed through a stencil", "Dry"), each(400ms, 2100ms))
  tab = open_meal()
  tab.click("A day a minute")
  wait(time)
  tab.click(step)
  if step == "Dry" { drag(tab, [(0.0, 0.0)]) }
  expect spots_with_crumbs(tab, Point {}, meal_reach) == saved_dish(tab).flour.on_dish()
}

test "silk is ivory, lies under the veins, is as wide as they were, and isn't pressed" {
  var dish = four_veins(), earlier = Dish(1)
  lay_vein(edit earlier, 0.0, 1800, 500)
  lay_vein(edit earlier, thin_row, 400, 500)
  for _ in 0..2 { dish.silk.pass_midnight(earlier.mold.widths) }
  tab = open_saved(dish)
  wait(2s)
  expect tab.count(test_tabs.css("#agar + #silk + #mold")) == 1
  thick = cross_section(tab, "#silk", 0.0).filter(color => color.a > 100)
  thin = cross_section(tab, "#silk", thin_row).count(color => color.a > 100)
  expect thick.size > 2 * thin and thin > 0
  expect thick.all(color => color.r >= color.b and color.b > 190)
  expect most_red(tab, "#silk", thick_row) == 0 and most_red(tab, "#silk", abandoned_row) == 0
  tab.click("A day a minute")
  wait(200ms)
  tab.click(role(:tab, "Album (1)"))
  expect most_red(tab, ".gallery canvas", thick_row) > 230
  expect most_red(tab, ".gallery canvas", 0.0) < 40
}
