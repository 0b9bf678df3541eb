import test_tabs { BrowserTab, css, role, wait }
import ../helpers {
  clock, open_bench, open_just_before_midnight, open_page, open_saved, saved_dish, silken_doily,
  stored_bench, watch_for_a_second,
}
import ../rules/dish { pulses_per_day }

with test_tabs

fn days_in_album(tab: BrowserTab) -> List<Text> {
  tab.press_in(role(:tab, "Dish"), "right")
  days = tab.texts(css(".gallery strong"))
  tab.click(role(:tab, "Dish"))
  days
}

fn tear_out_newest(tab: BrowserTab) {
  tab.press_in(role(:tab, "Dish"), "right")
  for step in [css(".gallery li:first-child button"), "Tear out", "Tear it out"] { tab.click(step) }
}

test "a page that's pressed while the browser has no room is kept once there is" {
  set_time_limit(120s)
  tab = open_just_before_midnight()
  tab.set_storage_full(true)
  watch_for_a_second(tab)
  tab.set_storage_full(false)
  wait(15s)
  tab.reload()
  expect tab.is_visible(role(:tab, "Album (1)"))
}

test "a page that's pressed with no room outlasts a reload, until it's torn out" {
  set_time_limit(180s)
  var dish = silken_doily()
  while dish.pulses < 3 * pulses_per_day - 10 { dish.pulse() }
  tab = open_saved(dish)
  tab.click("A day a minute")
  tab.set_storage_full(true)
  wait(2s)
  tab.set_storage_full(false)
  wait(4s)
  tab.reload()
  expect clock(tab).starts_with("Day 4") and days_in_album(tab) == ["Day 3"]
  tear_out_newest(tab)
  tab.reload()
  expect days_in_album(tab).is_empty()
}

type Occasion = watched_midnight | replayed_midnights | wash

// Returns the days that it presses, newest first.
fn press_pages(tab: BrowserTab, occasion: Occasion) -> List<Text> {
  if occasion == :wash {
    for step in ["Start a clean dish", "Wash the dish"] { tab.click(step) }
    return ["Day 1"]
  }

  tab.click("A day a minute")
  if occasion == :replayed_midnights {
    tab.hide()
    wait(25h)
    tab.show()
  }

  wait(2s)
  tab.click("Pause")
  if occasion == :replayed_midnights { ["Day 2", "Day 1"] } else { ["Day 1"] }
}

// What comes between pressing pages with no room, and opening the dish again.
type Sequel = no_room_yet | reload | new_tab | tab_takes_back | only_bench_kept | long_wait

fn open_after(tab: BrowserTab, sequel: Sequel) -> BrowserTab {
  if sequel == :no_room_yet {
    tab.reload()
    tab.set_storage_full(false)
    return tab
  }

  tab.set_storage_full(false)
  wait(if sequel == :long_wait { 15s } else { 3s })
  match sequel {
    :new_tab => {
      tab.close()
      return open_page()
    }
    :tab_takes_back => {
      open_page().close()
      tab.click("Tend it here")
    }
    :only_bench_kept => return open_bench(stored_bench(tab), browser: "other")
    else => {}
  }

  tab.reload()
  tab
}

test "a dish opens with a page for all that it's past, and one that's torn out stays out" {
  set_time_limit(600s)
  (occasion, sequel) =
    (Occasion.all[each(0..Occasion.all.size)], Sequel.all[each(0..Sequel.all.size)])
  first = open_just_before_midnight()
  before = saved_dish(first)
  first.set_storage_full(true)
  days = press_pages(first, occasion)
  tab = open_after(first, sequel)
  expect (saved_dish(tab) == before) == (sequel == :no_room_yet)
  if sequel == :no_room_yet { return }
  expect days_in_album(tab) == days
  tear_out_newest(tab)
  tab.reload()
  expect days_in_album(tab) == days[1..]
}

test "a page that's torn out before it was filed stays out, even if another tab pressed it" {
  set_time_limit(180s)
  first = open_just_before_midnight()
  first.set_storage_full(true)
  _ = press_pages(first, :watched_midnight)
  first.set_storage_full(false)
  wait(3s)
  tab = if each(true, false) { first } else { open_page() }
  tear_out_newest(tab)
  wait(15s)
  if first.is_visible("Tend it here") { first.click("Tend it here") }
  wait(15s)
  first.reload()
  expect days_in_album(first).is_empty()
}

test "a page that has been filed takes none of the bench's room" {
  tab = open_just_before_midnight()
  _ = press_pages(tab, :wash)
  expect days_in_album(tab) == ["Day 1"] and stored_bench(tab).contains(`"unfiled_pages":{}`)
}

test "a day that's lived twice has one page, the later" {
  set_time_limit(120s)
  first = open_just_before_midnight()
  before_midnight = stored_bench(first)
  watch_for_a_second(first)
  first.close()
  wait(48h)
  tab = open_bench(before_midnight)
  watch_for_a_second(tab)
  tab.reload()
  tab.click(role(:tab, "Album (1)"))
  expect tab.texts(css(".mount .line")) == ["Day 1 Mar 3, 2027"]
}
