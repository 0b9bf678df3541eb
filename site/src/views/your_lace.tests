import test_tabs { BrowserTab, becomes_true, css, role, wait }
import ../helpers {
  clock, doily_parts, drag, has_framed, has_silk_near, lace_line, lift_as, open_page, open_saved,
  pass_midnights, ringed_dish, saved_dish, sift_all, silken_doily, strand_count,
}
import ../rules/dish { Dish, pulses_per_day }
import ../rules/geometry { Point }
import ../rules/tin { Tin }

with test_tabs

const no_silk = "Veins leave silk at their second midnight."
const doily_line = "Your lace: Lace, 128 eyelets Fine lace takes 150"

// It's paused, with the mold just set.
fn open_new_doily() -> BrowserTab {
  tab = open_saved(Dish(3))
  for step in ["Doily", "Fetch the sieve", "Sift it all for me"] { tab.click(step) }
  wait(2s)
  tab.click("Set it in the middle")
  tab
}

// A day takes 15 seconds, and this stops within a pulse of its end.
fn watch_until_day(tab: BrowserTab, day: Int) {
  tab.click("Four days a minute")
  wait(14900ms)
  while clock(tab) != "Day {day} · 00:00" { wait(25ms) }
  tab.click("Pause")
}

test "a doily has silk at its second midnight, whether it's watched with a reload, or left" {
  set_time_limit(600s)
  is_left = each(true, false)
  var tab = open_new_doily()
  expect lace_line(tab) == no_silk
  if is_left {
    tab.click("A day a minute")
    tab.close()
    wait(48h)
    tab = open_page()
    expect becomes_true(10s, () => tab.is_visible("The mold lived 48 hours while you were away."))
    tab.click("Pause")
  } else {
    watch_until_day(tab, 2)
    expect lace_line(tab) == no_silk and tab.is_disabled("Lift the lace")
    tab.reload()
    tab.set_frame_rate(1)
    watch_until_day(tab, 3)
  }

  expect clock(tab) == "Day 3 · 00:00" and lace_line(tab) == doily_line
  expect strand_count(saved_dish(tab).silk.widths) == 2075
}

test "three meals make heirloom lace, and the daily page is still of the living veins" {
  set_time_limit(180s)
  var dish = silken_doily()
  sift_all(edit dish, :daisy)
  pass_midnights(edit dish, 2)
  sift_all(edit dish, :snowflake)
  for _ in 1..2 * pulses_per_day { dish.pulse() }
  tab = open_saved(dish)
  expect lace_line(tab) == "Your lace: Fine lace, 219 eyelets Heirloom lace takes 250"
  tab.click("A day a minute")
  wait(200ms)
  expect lace_line(tab) == "Your lace: Heirloom lace, 275 eyelets"
  tab.click(role(:tab, "Album (1)"))
  expect tab.texts(css(".gallery .caption")) == ["Lace, 126 eyelets"]
}

// It was never fed, and it's at its second midnight.
fn loose_threads() -> Dish {
  var dish = Dish(1)
  dish.set_mold(Point {})
  pass_midnights(edit dish, 2)
  dish
}

test "silk is graded without a mold, and isn't hidden under paper on the next visit" {
  var dish = loose_threads()
  expect strand_count(dish.silk.widths) == 30
  dish.mold = Dish(1).mold
  tab = open_saved(dish)
  expect tab.is_visible("Set it in the middle")
  expect lace_line(tab) == "Your lace: Loose threads, 2 eyelets Netting takes 10"
  expect tab.is_disabled("Lift the lace")
  tab.click("Start a clean dish")
  expect not tab.has_text(css("dialog"), "lace")
}

test "under ten eyelets, lifting is disabled and the page says why" {
  rings = each(0, 9, 10)
  var dish = ringed_dish(rings)
  dish.set_mold(Point { y: 20.0 })
  tab = open_saved(dish)
  expect tab.is_disabled("Lift the lace") == (rings < 10)
  expect tab.is_visible("It takes 10 eyelets to lift the lace.") == (rings < 10)
}

test "time stands still while it asks, cancelling changes nothing, and agreeing takes just silk" {
  set_time_limit(180s)
  doily = silken_doily()
  tab = open_saved(doily)
  tab.click("A day a minute")
  tab.click("Lift the lace")
  wait(1m)
  expect clock(tab) == "Day 3 · 00:00"
  tab.click("Cancel")
  expect saved_dish(tab) == doily and lace_line(tab) == doily_line
  expect tab.is_visible(role(:tab, "Finished")) and has_silk_near(tab, "#silk", 7.0, 0.0)

  lift_as(tab, "  First doily ")
  expect saved_dish(tab) == Dish { ..doily, silk: Dish(3).silk } and lace_line(tab) == no_silk
  expect tab.texts(css(".figures dd")) == ["8,277", "1,998", "6,279"]
  wait(3s)
  expect clock(tab) == "Day 3 · 01:00" and not has_silk_near(tab, "#silk", 7.0, 0.0)
  tab.click(role(:tab, "Finished (1)"))
  expect tab.texts(css(".frame")) == ["First doily Lace, 128 eyelets Day 3 · Mar 1, 2027"]
  expect has_framed(tab, ".frame canvas", doily.silk.widths)
}

// Whether there's silk on the doily's inner ring, which is left of the cut, and on its far right.
fn sides_pictured(tab: BrowserTab, canvas: Str) -> (Bool, Bool) {
  (has_silk_near(tab, canvas, -7.0, 0.0), has_silk_near(tab, canvas, 28.0, 0.0))
}

// Whether a picture has each part of the cut doily, centered.
fn parts_framed(tab: BrowserTab, canvas: Str, parts: [List<u16>]) -> List<Bool> {
  parts.map(part => has_framed(tab, canvas, part))
}

test "a doily that's cut in two is lifted a part at a time, and each picture has just that part" {
  set_time_limit(180s)
  parts = doily_parts()
  tab = open_saved(silken_doily())
  tab.click("Knife")
  drag(tab, [(10.0, -36.0), (10.0, 36.0)])
  expect lace_line(tab) == "Your lace: Lace, 72 eyelets Fine lace takes 150"
  tab.click("Lift the lace")
  expect parts_framed(tab, "dialog canvas", parts) == [true, false]
  tab.click("Lift it")
  expect lace_line(tab) == "Your lace: Netting, 32 eyelets Lace takes 50"
  expect sides_pictured(tab, "#silk") == (false, true)
  lift_as(tab, "Edging")
  tab.click(role(:tab, "Finished (2)"))
  expect tab.texts(css(".frame :is(strong, .caption)"))
    == ["Edging", "Netting, 32 eyelets", "Untitled lace", "Lace, 72 eyelets"]
  expect parts_framed(tab, "li:first-child canvas", parts) == [false, true]
  expect parts_framed(tab, "li:last-child canvas", parts) == [true, false]
  tab.click(css("li:first-child .frame"))
  expect parts_framed(tab, ".close-up canvas", parts) == [false, true]
}

test "lace is lifted from an empty dish by the keyboard alone, and a long name is cut short" {
  tab = open_saved(ringed_dish(10))
  tab.press_in("Lift the lace", "enter")
  tab.press("escape")
  expect tab.is_focused("Lift the lace")
  tab.press("enter")
  expect tab.is_focused("Name")

  // These letters are all shortcuts on the dish.
  tab.type("Name", "spck".repeat(10))
  expect not tab.has_text(css("dialog"), "Only the first 40 characters will be kept.")
  tab.press("s")
  expect tab.has_text(css("dialog"), "Only the first 40 characters will be kept.")
  tab.press("enter")
  expect tab.is_focused(css("#your-lace")) and not tab.is_visible("Cut a stencil")
  tab.press_in(role(:tab, "Dish"), "end")
  expect tab.texts(css(".frame strong")) == ["spck".repeat(10)]
}

test "a finger that's on the knife can't cut the lace while it's being named" {
  var dish = ringed_dish(10)
  dish.set_mold(Point { y: 20.0 })
  tab = open_saved(dish)
  tab.click("Knife")
  tab.finger_down(css("#surface"), 0.0, -10.0)
  tab.press_in("Lift the lace", "enter")
  tab.finger_move(css("dialog"), 0.0, 500.0)
  tab.finger_up()
  tab.tap("Lift it")
  tab.tap(role(:tab, "Finished (1)"))
  expect tab.texts(css(".frame .caption")) == ["Netting, 10 eyelets"]
}

test "a dried, lit and starved doily's lace can be lifted from the empty dish, or washed away" {
  set_time_limit(300s)
  var dish = silken_doily(), tin = Tin()
  tin.dry(edit dish.mold, Point { x: 16.0, y: 3.0 }, 3)
  dish.ground.lamp = Point { x: -15.0 }
  while dish.mold.is_alive() { dish.pulse() }
  tab = open_saved(dish)
  expect tab.is_visible("Set it in the middle") and tab.is_enabled("Lift the lace")
  expect has_silk_near(tab, "#silk", 7.0, 0.0)
  tab.click("Start a clean dish")
  expect tab.has_text(css("dialog"), "will be lost")
  for step in ["Wash the dish", "Put the paper away"] { tab.click(step) }
  expect lace_line(tab) == no_silk and not has_silk_near(tab, "#silk", 7.0, 0.0)
}
