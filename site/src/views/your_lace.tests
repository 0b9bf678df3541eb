import test_tabs { BrowserTab, becomes_true, css, role, wait }
import ../helpers {
  clock, lace_line, open_page, open_saved, pass_midnights, saved_dish, sift_all, silken_doily,
  strand_count,
}
import ../rules/dish { Dish, pulses_per_day }
import ../rules/geometry { Point }

with test_tabs

const no_silk = "Veins leave silk at their second midnight."
const doily_line = "Your lace: Lace, 128 eyelets Fine lace takes 150"

// It's paused, with the mold just set.
fn open_new_doily() -> BrowserTab {
  tab = open_saved(Dish(3))
  for step in ["Doily", "Fetch the sieve", "Sift it all for me"] { tab.click(step) }
  wait(2s)
  tab.click("Set it in the middle")
  tab
}

// A day takes 15 seconds, and this stops within a pulse of its end.
fn watch_until_day(tab: BrowserTab, day: Int) {
  tab.click("Four days a minute")
  wait(14900ms)
  while clock(tab) != "Day {day} · 00:00" { wait(25ms) }
  tab.click("Pause")
}

test "a doily has silk at its second midnight, whether it's watched with a reload, or left" {
  set_time_limit(600s)
  is_left = each(true, false)
  var tab = open_new_doily()
  expect lace_line(tab) == no_silk
  if is_left {
    tab.click("A day a minute")
    tab.close()
    wait(48h)
    tab = open_page()
    expect becomes_true(10s, () => tab.is_visible("The mold lived 48 hours while you were away."))
    tab.click("Pause")
  } else {
    watch_until_day(tab, 2)
    expect lace_line(tab) == no_silk
    tab.reload()
    tab.set_frame_rate(1)
    watch_until_day(tab, 3)
  }

  expect clock(tab) == "Day 3 · 00:00" and lace_line(tab) == doily_line
  expect strand_count(saved_dish(tab).silk.widths) == 2075
}

test "three meals make heirloom lace, and the daily page is still of the living veins" {
  set_time_limit(180s)
  var dish = silken_doily()
  sift_all(edit dish, :daisy)
  pass_midnights(edit dish, 2)
  sift_all(edit dish, :snowflake)
  for _ in 1..2 * pulses_per_day { dish.pulse() }
  tab = open_saved(dish)
  expect lace_line(tab) == "Your lace: Fine lace, 219 eyelets Heirloom lace takes 250"
  tab.click("A day a minute")
  wait(200ms)
  expect lace_line(tab) == "Your lace: Heirloom lace, 275 eyelets"
  tab.click(role(:tab, "Album (1)"))
  expect tab.texts(css(".album .caption")) == ["Lace, 126 eyelets"]
}

// It was never fed, and it's at its second midnight.
fn loose_threads() -> Dish {
  var dish = Dish(1)
  dish.set_mold(Point {})
  pass_midnights(edit dish, 2)
  dish
}

test "silk is graded without a mold, and isn't hidden under paper on the next visit" {
  var dish = loose_threads()
  expect strand_count(dish.silk.widths) == 30
  dish.mold = Dish(1).mold
  tab = open_saved(dish)
  expect tab.is_visible("Set it in the middle")
  expect lace_line(tab) == "Your lace: Loose threads, 2 eyelets Netting takes 10"
}
