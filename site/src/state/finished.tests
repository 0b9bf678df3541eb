import json
import random
import test_tabs { BrowserTab, css, role, wait }
import ../helpers {
  lift_as, open_bench, open_page, open_saved, rename_as, ringed_dish, silken_doily, stored_bench,
}
import ../rules/dish { Dish }
import ../rules/mesh { link_count }

with test_tabs

type Place = on_dish | finished | both | neither

fn place_of_lace(tab: BrowserTab) -> Place {
  if tab.is_visible("Put the paper away") { tab.click("Put the paper away") }
  is_finished = tab.is_visible(role(:tab, "Finished (1)"))
  expect is_finished or tab.is_visible(role(:tab, "Finished"))
  match (tab.is_enabled("Lift the lace"), is_finished) {
    (true, false) => :on_dish
    (false, true) => :finished
    (true, true) => :both
    (false, false) => :neither
  }
}

test "a doily that's lifted just before a reload is finished" {
  set_time_limit(120s)
  tab = open_saved(silken_doily())
  lift_as(tab, "Doily")
  tab.reload()
  expect place_of_lace(tab) == :finished
}

test "with no room, the lace stays on the dish and the page says so" {
  set_time_limit(180s)
  makes_room = each(true, false)
  tab = open_saved(silken_doily())
  tab.set_storage_full(true)
  lift_as(tab, "Doily")
  expect tab.is_visible("The browser has no room to keep your lace, so it's still on the dish.")
  expect place_of_lace(tab) == :on_dish
  if makes_room {
    tab.set_storage_full(false)
    wait(11s)
  }

  tab.reload()
  expect place_of_lace(tab) == :on_dish
  tab.set_storage_full(false)
  lift_as(tab, "Doily")
  tab.reload()
  expect place_of_lace(tab) == :finished
}

// Lifting saves the bench twice, and then a record. A killed browser can lose the bench's saves.
type Kept = first_save | both_saves | record_alone | everything

test "lace is finished just once, whichever of its saves were kept" {
  set_time_limit(180s)
  kept = Kept.all[each(0..Kept.all.size)]
  first = open_saved(ringed_dish(10))
  before = stored_bench(first)
  lift_as(first, "Cuff")
  after = stored_bench(first)
  first.close()
  expect after.contains("Cuff")
  piece = Lace.on(ringed_dish(10), 1, "Cuff", Moment.epoch()) else panic("it has enough eyelets")
  halfway = before.replace(`"unfiled_lace":{}`, `"unfiled_lace":{"a":` + json.encode(piece) + "}")

  // The other browser has no records.
  tab = match kept {
    :first_save => open_bench(halfway, browser: "other")
    :both_saves => open_bench(after, browser: "other")
    :record_alone => open_bench(before)
    :everything => open_bench(after)
  }

  expect place_of_lace(tab) == :finished

  // Once it's filed, it takes none of the bench's room.
  wait(4s)
  expect not stored_bench(tab).contains("Cuff")
  tab.reload()
  expect place_of_lace(tab) == :finished
}

test "lace that two tabs are asked to lift is lifted once" {
  set_time_limit(120s)
  first = open_saved(ringed_dish(10))
  first.click("Lift the lace")
  second = open_page()
  lift_as(second, "Cuff")
  first.click("Tend it here")
  expect not first.is_visible("Lift it") and place_of_lace(first) == :finished
}

test "a tab that slept through another's save lifts nothing" {
  set_time_limit(120s)
  tab = open_saved(ringed_dish(10))
  newer = stored_bench(tab)
  tab.click("Lift the lace")
  tab.store(:local, "bench", newer, is_heard: false)
  tab.press("enter")
  expect stored_bench(tab) == newer and not tab.has_text(css("body"), "no room")
  tab.click("Tend it here")
  expect place_of_lace(tab) == :on_dish
}

test "renaming or throwing away with no room is saved, unasked, once there is" {
  set_time_limit(180s)
  is_thrown_away = each(true, false)
  first = open_saved(ringed_dish(10))
  lift_as(first, "Cuff")
  for step in [role(:tab, "Finished (1)"), css(".frame")] { first.click(step) }
  first.set_storage_full(true)
  if is_thrown_away {
    for step in ["Throw away", "Throw it away"] { first.click(step) }
  } else {
    rename_as(first, "Collar")
  }

  first.set_storage_full(false)
  wait(11s)
  tab = open_page()
  tab.press_in(role(:tab, "Dish"), "end")
  expect tab.texts(css(".frame strong")) == if is_thrown_away { [] } else { ["Collar"] }
}

// Its silk is five separate rows of rings, with 14, 13, 12, 11 and 10 eyelets.
fn five_rows() -> Dish {
  var dish = Dish(1), veins = List.filled(link_count, u16(0))
  for row in 0..5 {
    for strand, width in ringed_dish(10 + row).silk.widths {
      if width > 0 { veins[strand + 3 * 87 * 4 * row] = width }
    }
  }

  for _ in 0..2 { dish.silk.pass_midnight(veins) }
  dish
}

type Turn = lift | reload | swap_tabs | fill_or_empty_storage

test "whatever two tabs do, each row of lace is either on the dish or finished" {
  set_time_limit(600s)
  var rng = random.new(u64(each(1..4))), tab = open_saved(five_rows())
  var other = open_page(), is_full = false, lifted = 0
  tab.click("Tend it here")
  for _ in 0..10 {
    match Turn.all[rng.below(Turn.all.size)] {
      :lift => if lifted < 4 {
        lift_as(tab, "Row")
        if not is_full { lifted += 1 }
      }
      :reload => tab.reload()
      :swap_tabs => if other.is_visible("Tend it here") {
        other.click("Tend it here")
        (tab, other) = (other, tab)
      }
      :fill_or_empty_storage => {
        is_full = not is_full
        for each_tab in [tab, other] { each_tab.set_storage_full(is_full) }
      }
    }

    if tab.is_visible("Tend it here") { tab.click("Tend it here") }
    expect tab.texts(css("#lace span")) == ["Your lace: Netting, {14 - lifted} eyelets"]
    tab.press_in(role(:tab, "Dish"), "end")
    expect tab.texts(css(".frame .caption"))
      == List.filled_by(lifted, index => "Netting, {15 - lifted + index} eyelets")
    tab.click(role(:tab, "Dish"))
  }
}
