import test_tabs { BrowserTab, css, role, wait }
import ../helpers { clock, open_saved, silken_doily }
import ../rules/dish { pulses_per_day }

with test_tabs

fn days_in_album(tab: BrowserTab) -> List<Text> {
  tab.press_in(role(:tab, "Dish"), "right")
  days = tab.texts(css(".album strong"))
  tab.click(role(:tab, "Dish"))
  days
}

fn tear_out_newest(tab: BrowserTab) {
  tab.press_in(role(:tab, "Dish"), "right")
  for step in [css(".album li:first-child button"), "Tear out", "Tear it out"] { tab.click(step) }
}

test "a page that's pressed with no room outlasts a reload, until it's torn out" {
  set_time_limit(180s)
  var dish = silken_doily()
  while dish.pulses < 3 * pulses_per_day - 10 { dish.pulse() }
  tab = open_saved(dish)
  tab.click("A day a minute")
  tab.set_storage_full(true)
  wait(2s)
  tab.set_storage_full(false)
  wait(4s)
  tab.reload()
  expect clock(tab).starts_with("Day 4") and days_in_album(tab) == ["Day 3"]
  tear_out_newest(tab)
  tab.reload()
  expect days_in_album(tab).is_empty()
}
