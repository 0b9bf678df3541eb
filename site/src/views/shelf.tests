import test_tabs { BrowserTab, css, role, wait }
import ../helpers {
  clock, drag, has_flour_near, has_mold_near, number_in, open_growing_doily, open_saved,
  ringed_dish, saved_dish, silken_doily,
}
import ../rules/dish { Dish, pulses_per_day }
import ../rules/geometry { Point, Segment }
import ../rules/mesh

with test_tabs

const first_piece = "Wake piece 1, dried on day 1"

fn dried_count(tab: BrowserTab) -> Int { tab.count(css(".tin button")) }

test "a dried mold outlasts its dish, and wakes where it's put with the same reserves" {
  set_time_limit(120s)
  tab = open_growing_doily()
  tab.click("Pause")
  tab.click("Dry")
  drag(tab, [(0.0, 0.0)])
  expect dried_count(tab) == 1 and tab.is_visible("Set the mold")
  for step in ["Start a clean dish", "Wash the dish", "Put the paper away", first_piece] {
    tab.click(step)
  }

  expect number_in(tab, "#served") == 0 and not has_flour_near(tab, 7.0, 0.0)
  tab.click("Set it in the middle")
  expect dried_count(tab) == 0
  expect tab.texts(css("#pieces li")) == ["All in one piece Reserves for 16 days"]
  wait(3s)
  expect clock(tab) == "Day 1 · 01:00"
}

test "a piece can be moved across the dish, or put back in the tin" {
  set_time_limit(120s)
  tab = open_growing_doily()
  wait(4s)
  tab.click("Pause")
  tab.click("Dry")
  drag(tab, [(8.0, 0.0)])
  tab.click(first_piece)
  tab.click(first_piece)
  drag(tab, [(-25.0, 20.0)])
  expect dried_count(tab) == 1 and tab.is_visible("There's no mold there to dry.")
  tab.click(first_piece)

  // The second touch of a double click mustn't dry the piece again.
  for _ in 0..2 { drag(tab, [(-25.0, 20.0)]) }
  wait(3s)
  expect dried_count(tab) == 0
  expect has_mold_near(tab, -25.0, 20.0) and not has_mold_near(tab, 8.0, 0.0)
}

test "washing asks first, and presses the unfinished day" {
  set_time_limit(120s)
  tab = open_growing_doily()
  wait(2s)
  tab.click("Start a clean dish")
  tab.click("Cancel")
  expect number_in(tab, "#served") > 0
  tab.click("Start a clean dish")
  tab.click("Wash the dish")
  expect tab.is_visible("Cut a stencil") and tab.is_visible(role(:tab, "Album (1)"))
}

test "a wash presses a page just if the day has begun, and the new dish isn't paused" {
  set_time_limit(120s)
  tab = open_saved(silken_doily())
  for step in ["Start a clean dish", "Wash the dish"] { tab.click(step) }
  expect tab.is_visible(role(:tab, "Album"))
  for step in ["Put the paper away", "Set it in the middle"] { tab.click(step) }
  wait(3s)
  expect clock(tab) == "Day 1 · 01:00"
  for step in ["Start a clean dish", "Wash the dish"] { tab.click(step) }
  expect tab.is_visible(role(:tab, "Album (1)"))
}

test "the tin takes six pieces, and a seventh stays on the dish" {
  var dish = Dish(1)
  for speck in -3..=3 { dish.mold.settle(mesh.site_count / 2 + 11 * speck, 8000) }
  tab = open_saved(dish)
  tab.click("Dry")
  for speck in -3..=3 { drag(tab, [(11.0 * F64(speck), 0.0)]) }
  expect dried_count(tab) == 6 and saved_dish(tab).mold.covers(mesh.site_count / 2 + 33)
  expect tab.is_visible("The tin is full. Wake one of its pieces to make room.")
}

const groove_refusal = "The mold won't settle in the knife's groove. Touch the dish somewhere else."

fn scraped_down_the_middle() -> Dish {
  var dish = Dish(1)
  for x in [-1.5, 0.0, 1.5] {
    dish.cut(Segment { from: Point { x, y: -9.0 }, to: Point { x, y: 9.0 } })
  }

  dish
}

test "a blob from the jar is refused where there's nothing but groove" {
  tab = open_saved(scraped_down_the_middle())
  for step in ["Put the paper away", "Set it in the middle"] { tab.click(step) }
  expect tab.is_visible(groove_refusal) and tab.is_visible("Set the mold")
  drag(tab, [(20.0, 0.0)])
  expect tab.texts(css("#pieces span")) == ["All in one piece"]
}

test "a piece that's refused by a groove stays in hand" {
  var dish = scraped_down_the_middle()
  dish.set_mold(Point { x: -20.0 })
  tab = open_saved(dish)
  tab.click("Dry")
  drag(tab, [(-20.0, 0.0)])
  for step in [first_piece, "Set it in the middle"] { tab.click(step) }
  expect tab.is_visible(groove_refusal) and dried_count(tab) == 1
  drag(tab, [(20.0, 0.0)])
  expect dried_count(tab) == 0 and tab.texts(css("#pieces span")) == ["All in one piece"]
}

test "of three dried pieces, the one that's chosen last is the one that wakes" {
  sites_in_a_blob = 11
  var dish = Dish(1)
  for (x, days) in [(-20, 4), (0, 9), (20, 6)] {
    dish.mold.settle(mesh.site_count / 2 + x, u32(days * sites_in_a_blob * pulses_per_day))
  }

  tab = open_saved(dish)
  tab.click("Dry")
  for x in [-20.0, 0.0, 20.0] { drag(tab, [(x, 0.0)]) }
  for step in [first_piece, "Wake piece 2, dried on day 1", "Set it in the middle"] {
    tab.click(step)
  }

  expect tab.texts(css("#pieces small")) == ["Reserves for 9 days"] and dried_count(tab) == 2

  // The third piece has moved up, and joins the one that's there.
  tab.click("Wake piece 2, dried on day 1")
  drag(tab, [(0.0, 0.0)])
  expect tab.texts(css("#pieces small")) == ["Reserves for 15 days"] and dried_count(tab) == 1
}

fn warns_of_lace(tab: BrowserTab) -> Bool {
  tab.has_text(css("dialog"), "Your lace hasn't been lifted, and will be lost.")
}

test "washing removes all silk, and warns just if there's lace that could be lifted" {
  rings = each(9, 10)
  tab = open_saved(ringed_dish(rings))
  tab.click("Start a clean dish")
  expect warns_of_lace(tab) == (rings == 10)
  tab.click("Wash the dish")
  expect saved_dish(tab).silk == Dish(1).silk and tab.is_visible(role(:tab, "Finished"))
}

test "washing asks again if lace is made while it's asking" {
  var dish = Dish(1)
  for link, width in ringed_dish(10).silk.widths {
    if width == 0 { continue }
    for site in [mesh.near_end(link), mesh.far_end(link)] { dish.mold.settle(site, 500) }
  }

  dish.silk.pass_midnight(ringed_dish(10).silk.widths)
  dish.pulses = pulses_per_day - 1
  tab = open_saved(dish)
  for step in ["A day a minute", "Start a clean dish"] { tab.click(step) }
  expect not warns_of_lace(tab)
  wait(1s)
  tab.click("Wash the dish")
  expect warns_of_lace(tab)
  tab.click("Cancel")
  expect tab.is_enabled("Lift the lace")
}
