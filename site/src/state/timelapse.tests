import test_tabs { BrowserTab, becomes_true, css, role, wait }
import ../helpers {
  clock, drag, open_bare_dish, open_growing_doily, open_lean_dish, open_page, open_saved,
  ringed_dish, saved_dish,
}
import ../rules/dish { Dish }
import ../rules/geometry { Point }
import ../rules/mesh

with test_tabs

fn come_back_after(tab: BrowserTab, absence: Duration) -> BrowserTab {
  tab.close()
  wait(absence)
  open_page()
}

test "a day away is a day on the dish, which is played and pressed just once" {
  set_time_limit(180s)
  tab = come_back_after(open_growing_doily(), 25h)
  expect tab.is_visible("Catching up")
  expect becomes_true(5s, () => tab.is_visible("The mold lived 25 hours while you were away."))
  expect clock(tab) == "Day 2 · 01:00" and tab.is_visible(role(:tab, "Album (1)"))
  tab.reload()
  wait(1s)
  expect clock(tab) == "Day 2 · 01:00"
}

test "time in a hidden tab counts as time away" {
  set_time_limit(180s)
  tab = open_growing_doily()
  tab.hide()
  wait(2h)
  tab.show()
  wait(1s)
  expect clock(tab) == "Day 1 · 02:00"
}

test "a paused dish stays as it was left" {
  first = open_growing_doily()
  first.click("Pause")
  tab = come_back_after(first, 10h)
  tab.click("A day a minute")
  wait(1s)
  expect clock(tab) == "Day 1 · 00:00"
}

test "a mold that's left for a year is found dozing, and the year isn't held against it" {
  set_time_limit(180s)
  tab = come_back_after(open_lean_dish(), 24h * 365)
  expect becomes_true(20s, () => tab.is_visible("Hungry, and dozing"))
  for step in ["Feed through a stencil", "Doily", "Fetch the sieve", "Sift it all for me"] {
    tab.click(step)
  }

  always(() => not tab.is_visible("Catching up"), () => wait(4s))
  expect not tab.is_visible("Hungry, and dozing") and tab.is_visible("Pause")
}

test "a tab that takes the dish back plays the time since the other was closed" {
  set_time_limit(120s)
  first = open_growing_doily()
  first.hide()
  open_page().close()
  wait(2h)
  first.show()
  first.click("Tend it here")
  wait(1s)
  expect clock(first) == "Day 1 · 02:00"
}

test "a dish that's closed under the paper stays as it was left" {
  set_time_limit(120s)
  first = open_growing_doily()
  first.click("Feed through a stencil")
  tab = come_back_after(first, 2h)
  tab.click("Put the paper away")
  wait(1s)
  expect clock(tab) == "Day 1 · 00:00"
}

type Left = growing | paused | being_cut | being_sifted | dozing | vacant
type Absence = hidden | closed | taken_back | moved_to_new_tab

fn open_dish_that_is(left: Left) -> BrowserTab {
  var dish = Dish(1)
  match left {
    :dozing => dish.mold.settle(mesh.site_count / 2, 100)
    :vacant => {}
    else => dish.set_mold(Point {})
  }

  tab = open_saved(dish)
  if left == :vacant { tab.click("Put the paper away") }
  if left != :paused { tab.press("p") }
  if left is :being_cut | :being_sifted {
    for step in ["Feed through a stencil", "Doily"] { tab.click(step) }
  }

  if left == :being_sifted { tab.click("Fetch the sieve") }
  tab
}

// Returns the tab that tends the dish afterward.
fn stay_away(tab: BrowserTab, absence: Absence, time: Duration) -> BrowserTab {
  if absence == :closed { tab.close() } else { tab.hide() }
  if absence == :taken_back { open_page().close() }
  wait(time)
  if absence is :closed | :moved_to_new_tab { return open_page() }
  tab.show()
  if absence == :taken_back { tab.click("Tend it here") }
  tab
}

test "time away passes just for a dish that was left growing, however the keeper comes back" {
  set_time_limit(600s)
  (left, absence) = (Left.all[each(0..Left.all.size)], Absence.all[each(0..Absence.all.size)])
  tab = stay_away(open_dish_that_is(left), absence, 2h)
  wait(500ms)
  tab.hide()
  expect saved_dish(tab).hour() == if left == :growing { 2 } else { 0 }
}

fn open_asking_to_lift() -> BrowserTab {
  var dish = ringed_dish(10)
  dish.set_mold(Point {})
  tab = open_saved(dish)
  for step in ["A day a minute", "Lift the lace"] { tab.click(step) }
  tab
}

test "no time passes while a hidden tab asks for the lace's name, even if another takes over" {
  set_time_limit(120s)
  var tab = open_asking_to_lift()
  tab.hide()
  wait(2h)
  if each(true, false) {
    tab.show()
    tab.click("Cancel")
  } else {
    tab = open_page()
  }

  wait(3s)
  expect clock(tab) == "Day 1 · 01:00"
}

test "closing the page ends the question, and time away counts from then" {
  set_time_limit(120s)
  first = open_asking_to_lift()
  first.hide()
  wait(5h)
  tab = come_back_after(first, 2h)
  wait(1s)
  expect clock(tab) == "Day 1 · 02:00" and tab.is_enabled("Lift the lace")
}

fn come_back_after_a_week() -> BrowserTab {
  tab = open_bare_dish()
  tab.click("A day a minute")
  come_back_after(tab, 24h * 7)
}

// Sweeps the knife to and fro over all that's within `reach` of the middle.
fn scrape(tab: BrowserTab, reach: Int) {
  tab.click("Knife")
  edge = F64(reach)
  drag(tab, List
    .filled_by(2 * reach + 1, row => F64(row - reach))
    .flat_map(y => [(-edge, y), (edge, y)]))
}

fn tells_of_time_away(tab: BrowserTab) -> Bool {
  tab.is_visible("Catching up") or tab.has_text(css("body"), "while you were away")
}

test "the rest of a week away doesn't pass to a blob that replaces the mold" {
  set_time_limit(180s)
  tab = come_back_after_a_week()
  expect tells_of_time_away(tab)
  tab.click("Pause")
  scrape(tab, 4)
  drag(tab, [(15.0, 15.0)])
  tab.click("A day a minute")
  always(() => not tells_of_time_away(tab), () => wait(10s))
  expect clock(tab) == "Day 1 · 04:00"
}

test "a week's replay that's only paused runs to its end" {
  set_time_limit(180s)
  tab = come_back_after_a_week()
  for step in ["Pause", "A day a minute"] { tab.click(step) }
  expect becomes_true(10s, () => tab.is_visible("The mold lived 168 hours while you were away."))
  expect clock(tab) == "Day 8 · 00:00"
}

test "of ten days away, a week is replayed and pressed" {
  set_time_limit(180s)
  first = open_bare_dish()
  first.click("A day a minute")
  tab = come_back_after(first, 24h * 10)
  expect becomes_true(10s, () => tab.is_visible("The mold lived 168 hours while you were away."))
  tab.click("Pause")
  expect clock(tab) == "Day 8 · 00:00" and tab.is_visible(role(:tab, "Album (7)"))
}

// The mold is two specks, in the middle and to the east, and a third has been dried. It's paused,
// with a day left to replay.
fn open_paused_replay() -> BrowserTab {
  var dish = Dish(1)
  for x in [-20, 0, 20] { dish.mold.settle(mesh.site_count / 2 + x, 8000) }
  tab = open_saved(dish, schedule: `{"pace":"paused","missed_pulses":480}`)
  tab.click("Dry")
  drag(tab, [(-20.0, 0.0)])
  tab
}

fn take_speck(tab: BrowserTab, tool: Str, x: F64) {
  tab.click(tool)
  drag(tab, [(x, 0.0)])
}

// A second at the steady pace is eight pulses, and a replay would be far more.
fn expect_no_replay(tab: BrowserTab) {
  set_at = saved_dish(tab).pulses
  tab.click("A day a minute")
  always(() => not tells_of_time_away(tab), () => wait(1s))
  tab.click("Pause")
  expect saved_dish(tab).pulses - set_at <= 8
}

test "no mold inherits a replay, however the last one went and wherever the new one is from" {
  set_time_limit(300s)
  (tool, is_from_tin, is_reloaded) = (each("Knife", "Dry"), each(false, true), each(false, true))
  tab = open_paused_replay()
  for x in [0.0, 20.0] { take_speck(tab, tool, x) }
  if is_reloaded {
    tab.reload()
    tab.click("Put the paper away")
  }

  if is_from_tin { tab.click("Wake piece 1, dried on day 1") }
  drag(tab, [(0.0, 20.0)])
  expect_no_replay(tab)
}

test "the hours that the last mold was replayed for aren't told of the next" {
  set_time_limit(180s)
  is_told = each(false, true)
  tab = open_paused_replay()
  take_speck(tab, "Knife", 20.0)
  tab.click("A day a minute")
  wait(45ms)
  tab.click("Pause")
  if is_told { wait(20ms) }
  expect tab.is_visible("The mold lived 1 hour while you were away.") == is_told
  scrape(tab, 5)
  expect tab.is_visible("Only trails are left")
  drag(tab, [(0.0, 20.0)])
  wait(1s)
  expect_no_replay(tab)
}

test "a replay goes on while any of its mold lives, and a dried piece isn't put through it" {
  set_time_limit(180s)
  tab = open_paused_replay()
  take_speck(tab, each("Knife", "Dry"), 20.0)
  tab.click("Wake piece 1, dried on day 1")
  before = saved_dish(tab)
  drag(tab, [(0.0, 20.0)])
  expect saved_dish(tab) == before and tab.has_text(css("body"), "has to catch up first")
  tab.click("A day a minute")
  expect becomes_true(5s, () => tab.is_visible("The mold lived 24 hours while you were away."))
  tab.click("Pause")
  expect clock(tab) == "Day 2 · 00:00"
  pieces = tab.count(css(".tin button"))
  drag(tab, [(0.0, 20.0)])
  expect tab.count(css(".tin button")) == pieces - 1
}

test "a mold that dozes with its replay paused has to be woken before a piece is set down" {
  set_time_limit(120s)
  var dish = Dish(1)
  for (x, food) in [(-20, 8000), (0, 100)] { dish.mold.settle(mesh.site_count / 2 + x, u32(food)) }
  tab = open_saved(dish, schedule: `{"pace":"paused","missed_pulses":480}`)
  take_speck(tab, "Dry", -20.0)
  tab.click("A day a minute")
  expect tab.is_visible("Hungry, and dozing")
  tab.click("Wake piece 1, dried on day 1")
  drag(tab, [(0.0, 20.0)])
  expect tab.has_text(css("body"), "has to catch up first") and tab.count(css(".tin button")) == 1
  tab.click("wake it for a day")
  wait(1s)
  drag(tab, [(0.0, 20.0)])
  expect tab.count(css(".tin button")) == 0 and clock(tab) == "Day 1 · 00:00"
}
