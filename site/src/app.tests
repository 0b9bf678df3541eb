import test_tabs { css, role, wait }
import ./helpers { clock, drag, is_cut_at, lift_as, number_in, open_growing_doily, open_page }

with test_tabs

// This is README.md's example. The dish has whatever seed a first visit gives it.
test "a first visit leads to a finished doily" {
  set_time_limit(300s)
  tab = open_page()
  for step in ["Doily", "Fetch the sieve", "Sift it all for me"] { tab.click(step) }
  wait(2s)
  for step in ["Set it in the middle", "Four days a minute"] { tab.click(step) }
  wait(31s)
  expect clock(tab).starts_with("Day 3")
  tab.click("Pause")
  lift_as(tab, "First doily")
  expect tab.texts(role(:tab)) == ["Dish", "Album (2)", "Finished (1)"]
}

test "the keys do what the care notes say" {
  tab = open_growing_doily()
  tab.click("Care notes")
  expect tab.has_text(css("dialog"), "Take the knife")
  expect tab.has_text(css("dialog"), "a new pattern every two days builds the richest lace")
  expect tab.has_text(css("dialog"), "Brush crumbs aside") and tab.is_visible("Stray crumbs")
  tab.click("Close the notes")
  for (key, tool) in [
    ("k", "Knife"), ("l", "Lamp"), ("d", "Dry"), ("b", "Brush"), ("c", "Crumbs"),
  ] {
    tab.press(key)
    expect tab.texts(css(".tile[aria-pressed=true]")) == [tool]
  }

  tab.press("p")
  expect tab.is_visible("Paused")
  tab.press("s")
  drag(tab, [(0.0, 0.0)])
  expect is_cut_at(tab, 0.0, 0.0)
  tab.press("ctrl+z")
  expect not is_cut_at(tab, 0.0, 0.0)
}

test "the keys leave the dish alone while the album is open" {
  tab = open_growing_doily()
  tab.click(role(:tab, "Album"))
  tab.press("s")
  tab.click(role(:tab, "Dish"))
  expect tab.is_visible("Reaching for food")
}

test "a finger that was down when the album opened doesn't keep hold of the dish" {
  tab = open_growing_doily()
  tab.finger_down(css("#surface"), 17.0, 0.0)
  tab.press_in(role(:tab, "Dish"), "right")
  tab.finger_up()
  tab.click(role(:tab, "Dish"))
  before = number_in(tab, "#served")
  drag(tab, [(-17.0, 0.0)])
  expect number_in(tab, "#served") > before
}

test "every stage fits a phone" {
  tab = open_page()
  tab.resize(340, 700)
  for step in ["Moth", "Fetch the sieve", "Sift it all for me", "Set it in the middle"] {
    tab.click(step)
    wait(2s)
    for part in ["html", ".app > header", ".panel"] {
      expect not tab.overflows_horizontally(css(part))
    }
  }
}

test "nothing that's done at random breaks the page" {
  set_time_limit(180s)
  open_growing_doily().run_random_steps(60)
}
