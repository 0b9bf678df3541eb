import test_tabs { BrowserTab, becomes_true, css, wait }
import ../helpers {
  clock, drag, has_mold_near, number_in, open_growing_doily, open_lean_dish, open_page, open_saved,
  place_behind, saved_dish, silken_doily, weak_mold,
}
import ../rules/dish { Dish }
import ../rules/geometry { Point }
import ../rules/mesh { site_count }
import ../rules/mood { mood_of }
import ../rules/schedule { Schedule }
import ../state/tools { Tool }

with test_tabs

test "a day takes a minute or a quarter of one, and the mold spreads to the rim" {
  set_time_limit(120s)
  tab = open_growing_doily()
  wait(5100ms)
  expect clock(tab) == "Day 1 · 02:00" and tab.is_visible("Reaching for food")
  expect has_mold_near(tab, 7.0, 0.0) and not has_mold_near(tab, 29.0, -17.0)
  tab.click("Four days a minute")
  wait(10300ms)
  expect clock(tab) == "Day 1 · 18:00" and tab.is_visible("Feeding and weaving")
  expect has_mold_near(tab, 29.0, -17.0)
}

test "time stops while it's paused, under the paper or briefly out of sight" {
  tab = open_growing_doily()
  tab.click("Pause")
  wait(6s)
  tab.click("A day a minute")
  tab.click("Feed through a stencil")
  wait(6s)
  tab.click("Put the paper away")
  tab.hide()
  wait(6s)
  tab.show()
  expect clock(tab) == "Day 1 · 00:00"
  wait(3s)
  expect clock(tab) == "Day 1 · 01:00"
}

test "a hungry mold dozes until it's fed" {
  set_time_limit(120s)
  tab = open_lean_dish()
  expect becomes_true(60s, () => tab.is_visible("Hungry, and dozing"))
  wait(10s)
  expect clock(tab) == "Day 1 · 03:00"
  for step in ["Feed through a stencil", "Doily", "Fetch the sieve", "Sift it all for me"] {
    tab.click(step)
  }

  expect becomes_true(20s, () => tab.is_visible("Feeding and weaving"))
}

test "a hungry mold that's kept awake starves, and another can take its place" {
  set_time_limit(120s)
  tab = open_lean_dish()
  wait(3s)
  tab.click("wake it for a day")
  wait(7s)
  expect tab.is_visible("Going hungry") and clock(tab) == "Day 1 · 14:00"
  wait(1s)
  expect tab.is_visible("Only trails are left")
  tab.click("Set it in the middle")
  expect not tab.is_visible("Only trails are left") and tab.is_visible("Pause")
}

test "a doily that's woken until it starves leaves silk and trails, and no brush" {
  set_time_limit(300s)
  var dish = silken_doily(), schedule = Schedule()
  while dish.mold.is_alive() {
    mood = mood_of(dish)
    if not schedule.advance(edit dish, mood) { schedule.wake_for_a_day(dish) }
  }

  tab = open_saved(dish)
  tab.press("b")
  expect tab.texts(css(".panel h2")) == ["Only silk and trails are left"]
  expect not tab.is_visible("Brush")
  tab.click("Set it in the middle")
  expect tab.is_visible("Brush")
}

// The mold is two specks, in the middle and to the west, each with food for an hour.
fn open_starving_dish() -> BrowserTab {
  var dish = Dish(1)
  for x in [0, -20] { dish.mold.settle(site_count / 2 + x, 20) }
  open_saved(dish)
}

test "a touch on the glass, which drops no crumb, doesn't wake a dozing mold to starve" {
  tab = open_starving_dish()
  tab.click("A day a minute")
  drag(tab, [(38.5, 0.0)])
  wait(4s)
  expect number_in(tab, "#served") == 0 and tab.is_visible("Hungry, and dozing")
}

fn take_up(tab: BrowserTab, tool: Tool) {
  match tool {
    :cutter => tab.click("Feed through a stencil")
    :sieve => for step in ["Feed through a stencil", "Moth", "Fetch the sieve"] { tab.click(step) }
    :blob => {
      tab.click("Dry")
      drag(tab, [(-20.0, 0.0)])
      tab.click(css(".tin button"))
    }
    :crumbs | :lamp | :knife | :filter | :brush => tab.click(tool.label)
  }
}

test "whatever tool is used, a dozing mold stirs just if a crumb has landed" {
  set_time_limit(300s)
  (tool, y) = (Tool.all[each(0..Tool.all.size)], each(10.0, 38.5))
  tab = open_starving_dish()
  take_up(tab, tool)
  drag(tab, [(0.0, y)])
  if tool == :cutter { tab.click("Put the paper away") }
  if tool == :sieve { tab.click("Lift the paper") }
  is_fed = number_in(tab, "#served") > 0
  expect is_fed == (tool is :sieve | :crumbs and y == 10.0)
  expect tab.is_visible("Hungry, and dozing") == not is_fed
}

fn open_weak_mold() -> BrowserTab {
  tab = open_saved(weak_mold(1))
  tab.click("Four days a minute")
  expect tab.is_visible("Hungry, and dozing") and clock(tab) == "Day 18 · 06:00"
  tab
}

test "a weak mold that's given a whole doily is alive a day later" {
  set_time_limit(180s)
  tab = open_weak_mold()
  for step in ["Feed through a stencil", "Doily", "Fetch the sieve", "Sift it all for me"] {
    tab.click(step)
  }

  wait(18s)
  expect number_in(tab, "#served") == 8247
  expect not tab.is_visible("Only silk and trails are left") and tab.is_visible("Pause")
}

const too_weak = "Too weak to reach food"

fn open_too_weak_mold() -> BrowserTab {
  tab = open_weak_mold()
  drag(tab, [(33.0, 0.0)])
  expect becomes_true(2s, () => tab.is_visible(too_weak))
  tab
}

// Hiding the tab saves the dish.
fn places_of_mold(tab: BrowserTab) -> List<Point> {
  tab.hide()
  tab.show()
  mold = saved_dish(tab).mold
  mesh.sites_around(Point {}, 40.0).filter(site => mold.covers(site)).map(mesh.position)
}

fn expect_still_too_weak(tab: BrowserTab) {
  wait(2s)
  expect tab.is_visible(too_weak) and clock(tab) == "Day 18 · 07:00"
  expect tab.texts(css(".figures dd")) == ["36", "36", "0"]
}

test "a mold that's too weak to reach food waits, however long, for crumbs right on it" {
  set_time_limit(180s)
  first = open_too_weak_mold()
  expect first.has_text(css(".condition p"), "put crumbs right on it, in the shade")
  expect_still_too_weak(first)
  first.reload()
  expect_still_too_weak(first)
  first.close()
  wait(24h * 7)
  tab = open_page()
  expect_still_too_weak(tab)

  for place in places_of_mold(tab) { drag(tab, [(place.x, place.y)]) }
  wait(15s)
  expect number_in(tab, "#eaten") > 0 and clock(tab).starts_with("Day 19")
}

test "brushing rouses a dozing mold just if it reaches a crumb" {
  set_time_limit(180s)
  tab = open_weak_mold()
  tab.click("Brush")
  before = saved_dish(tab)
  drag(tab, [(-20.0, 10.0), (-20.0, -10.0)])
  wait(2s)
  expect tab.is_visible("Hungry, and dozing") and saved_dish(tab) == before
  drag(tab, [(33.0, 0.0), (25.0, 0.0)])
  expect not tab.is_visible("Hungry, and dozing")
  wait(2s)
  expect clock(tab) == "Day 18 · 07:00"
}

test "crumbs that are brushed onto a mold that's too weak revive it" {
  set_time_limit(180s)
  tab = open_too_weak_mold()
  tab.click("Brush")
  drag(tab, [(33.0, 0.0), (2.5, 1.0)])
  wait(2s)
  expect number_in(tab, "#eaten") > 0 and clock(tab) == "Day 18 · 10:00"
}

test "crumbs under the lamp revive it only once that's off" {
  set_time_limit(180s)
  tab = open_too_weak_mold()
  for tool in ["Lamp", "Crumbs"] {
    tab.click(tool)
    for place in places_of_mold(tab) { drag(tab, [(place.x, place.y)]) }
  }

  wait(2s)
  expect tab.is_visible(too_weak) and number_in(tab, "#eaten") == 0
  tab.click("Switch the lamp off")
  wait(1s)
  expect not tab.is_visible(too_weak) and number_in(tab, "#eaten") > 0
}

test "a mold that's too weak can be woken for a day, and then starves" {
  set_time_limit(180s)
  tab = open_too_weak_mold()
  expect tab.has_text(css(".condition p"), "wake it for a day, but it may starve.")
  tab.click("wake it for a day")
  wait(1s)
  expect tab.is_visible("Only silk and trails are left") and tab.is_visible("Set it in the middle")
}

test "a reload changes neither the protection nor the choice to wake it, and nor does a meal" {
  set_time_limit(120s)
  is_woken = each(false, true)
  tab = open_starving_dish()
  if is_woken { tab.click("wake it for a day") }
  drag(tab, [(33.0, 0.0)])
  tab.reload()
  tab.click("Four days a minute")
  wait(2s)
  expect tab.is_visible(if is_woken { "Only trails are left" } else { too_weak })
}

test "a rousing in an old save counts as feeding" {
  var dish = Dish(1)
  dish.mold.settle(site_count / 2, 100)
  tab = open_saved(dish, schedule: `{"pace":"fast","awake_until":480}`)
  wait(5s)
  expect tab.is_visible(too_weak) and clock(tab) == "Day 1 · 04:00"
}

test "the day that one mold was woken for doesn't let the next one starve" {
  set_time_limit(120s)
  (is_fed, ending) = (each(false, true), each("Four days a minute", "Knife", "Dry"))
  tab = open_starving_dish()
  tab.click("Dry")
  drag(tab, [(-20.0, 0.0)])
  for step in ["wake it for a day", ending] { tab.click(step) }
  if ending != "Four days a minute" { drag(tab, [(0.0, 0.0)]) }
  wait(1s)
  for step in ["Wake piece 1, dried on day 1", "Set it in the middle", "Four days a minute"] {
    tab.click(step)
  }

  if is_fed { drag(tab, [(33.0, 0.0)]) }
  wait(1s)
  expect tab.is_visible(if is_fed { too_weak } else { "Hungry, and dozing" })
}

test "each speck of a mold that's too weak is ringed, and a pinch in a ring revives that one" {
  var dish = Dish(1)
  for offset in [-20, 880] { dish.mold.settle(site_count / 2 + offset, 5) }
  tab = open_saved(dish)
  tab.click("A day a minute")
  expect tab.count(css(".ring")) == 0
  drag(tab, [(0.0, 0.0)])
  wait(1s)
  expect tab.is_visible(too_weak) and tab.count(css(".ring")) == 2
  ring = place_behind(tab, css(".ring:last-child"))
  drag(tab, [(ring.x, ring.y)])
  wait(2s)
  expect number_in(tab, "#eaten") > 0 and tab.count(css(".ring")) == 0
  expect has_mold_near(tab, ring.x, ring.y)
  expect tab.texts(css("#pieces span")) == ["All in one piece"]
}
