import test_tabs { BrowserTab, becomes_true, role, wait }
import ../helpers { clock, open_growing_doily, open_lean_dish, open_page }

with test_tabs

fn come_back_after(tab: BrowserTab, absence: Duration) -> BrowserTab {
  tab.close()
  wait(absence)
  open_page()
}

test "a day away is a day on the dish, which is played and pressed just once" {
  set_time_limit(180s)
  tab = come_back_after(open_growing_doily(), 25h)
  expect tab.is_visible("Catching up")
  expect becomes_true(5s, () => tab.is_visible("The mold lived 25 hours while you were away."))
  expect clock(tab) == "Day 2 · 01:00" and tab.is_visible(role(:tab, "Album (1)"))
  tab.reload()
  wait(1s)
  expect clock(tab) == "Day 2 · 01:00"
}

test "time in a hidden tab counts as time away" {
  set_time_limit(180s)
  tab = open_growing_doily()
  tab.hide()
  wait(2h)
  tab.show()
  wait(1s)
  expect clock(tab) == "Day 1 · 02:00"
}

test "a paused dish stays as it was left" {
  first = open_growing_doily()
  first.click("Pause")
  tab = come_back_after(first, 10h)
  tab.click("A day a minute")
  wait(1s)
  expect clock(tab) == "Day 1 · 00:00"
}

test "a mold that's left for a year is found dozing, and the year isn't held against it" {
  set_time_limit(180s)
  tab = come_back_after(open_lean_dish(), 24h * 365)
  expect becomes_true(20s, () => tab.is_visible("Hungry, and dozing"))
  for step in ["Feed through a stencil", "Doily", "Fetch the sieve", "Sift it all for me"] {
    tab.click(step)
  }

  always(() => not tab.is_visible("Catching up"), () => wait(4s))
  expect not tab.is_visible("Hungry, and dozing") and tab.is_visible("Pause")
}

test "a tab that takes the dish back plays the time since the other was closed" {
  set_time_limit(120s)
  first = open_growing_doily()
  first.hide()
  open_page().close()
  wait(2h)
  first.show()
  first.click("Tend it here")
  wait(1s)
  expect clock(first) == "Day 1 · 02:00"
}

test "a dish that's closed under the paper stays as it was left" {
  set_time_limit(120s)
  first = open_growing_doily()
  first.click("Feed through a stencil")
  tab = come_back_after(first, 2h)
  wait(1s)
  expect clock(tab) == "Day 1 · 00:00"
}
