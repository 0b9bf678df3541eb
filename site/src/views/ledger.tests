import test_tabs { css, wait }
import ../helpers { number_in, open_growing_doily, open_saved }
import ../rules/dish { Dish }
import ../rules/mesh { Site, neighbor, site_count }

with test_tabs

test "the crumbs always add up, as the mold eats them and its lace grows" {
  set_time_limit(120s)
  tab = open_growing_doily()
  served = number_in(tab, "#served")
  expect served > 4000 and number_in(tab, "#uneaten") == served

  // Each site of a new blob holds 8,000 units, and uses 480 a day.
  expect tab.texts(css("#pieces li")) == ["All in one piece Reserves for 16 days"]
  expect tab.texts(css("#grade")) == ["Loose threads, 0 eyelets"]
  tab.click("Four days a minute")
  for _ in 0..4 {
    eaten_before = number_in(tab, "#eaten")
    wait(2s)
    expect number_in(tab, "#eaten") > eaten_before and number_in(tab, "#served") == served
    expect number_in(tab, "#uneaten") + number_in(tab, "#eaten") == served
  }

  expect tab.has_text(css("#grade"), "Heirloom lace, ")
}

test "the figures match a dish that's been laid out by hand" {
  var dish = Dish(1), site: Site = site_count / 2

  // There's a ring of six sites with 5 hours' food, and then rows of five sites down to one.
  for way in 0..6 {
    dish.mold.settle(site, 100)
    site = neighbor(site, way)
  }

  for (length, food) in [(1, 900), (3, 19), (5, 2000), (2, 900), (4, 39)] {
    site += 6
    for offset in 0..length { dish.mold.settle(site + offset, u32(food)) }
  }

  for _ in 0..9 { dish.flour.drop_crumb(site) }
  for _ in 0..2 { dish.flour.eat_crumb(site) }
  tab = open_saved(dish)
  expect tab.texts(css(".figures div")) == ["Crumbs served 9", "On the dish 7", "Eaten 2"]
  expect tab.texts(css("#grade")) == ["Loose threads, 1 eyelet"]
  expect tab.texts(css("#pieces li")) == [
    "Largest piece Reserves for 5 hours",
    "Severed piece Reserves for 4 days",
    "Severed piece Reserves for 1 hour",
    "Severed piece Starving",
    "and 2 smaller pieces",
  ]
}
