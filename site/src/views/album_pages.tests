import json
import test_tabs { BrowserTab, becomes_true, css, role, wait }
import ../helpers {
  clock, colors_near, number_in, open_clean_dish, open_grown_doily, open_page, open_saved,
}
import ../rules/dish { Dish, pulses_per_day }
import ../rules/geometry { Point }
import ../rules/pressing { Pressing }

with test_tabs

test "an empty album says how it fills" {
  tab = open_page()
  tab.click(role(:tab, "Album"))
  expect tab.is_visible("Nothing is pressed yet")
}

test "the lace that's on the dish at midnight is the lace in the album" {
  set_time_limit(180s)
  tab = open_grown_doily()
  wait(4s)
  expect tab.is_visible(role(:tab, "Album"))
  while clock(tab) != "Day 2 · 00:00" { wait(25ms) }
  tab.click("Pause")
  (grade, eaten) = (tab.texts(css("#grade span"))[0], number_in(tab, "#eaten"))
  tab.click(role(:tab, "Album (1)"))
  expect tab.texts(css(".gallery li")) == ["Day 1 Mar 1, 2027 {grade}"]
  expect colors_near(tab, ".gallery canvas", 29.0, -17.0).any(color => color.r > 180)
  expect colors_near(tab, ".gallery canvas", 34.0, 0.0).all(color => color.r < 100)

  tab.click(css(".mount"))
  expect tab.texts(css(".close-up hgroup p"))
    == ["{grade} · {eaten.with_commas()} crumbs eaten so far"]
  tab.click("Save picture")

  // The browser encodes the picture in real time, which the page's clock says nothing about.
  while tab.downloads().is_empty() { wait(100ms) }
  [picture] = tab.downloads() else panic("there should be one download")
  expect picture.name == "slime-mold-lace-day-1.png" and picture.body[1..4] == "PNG".bytes
}

test "pages are newest first, can be turned and torn out, and outlast a reload" {
  set_time_limit(180s)
  tab = open_clean_dish()
  for step in ["Put the paper away", "Set it in the middle", "Four days a minute"] {
    tab.click(step)
  }

  wait(48s)
  tab.click("Pause")
  tab.click(role(:tab, "Album (3)"))
  tab.click(css(".mount", showing: "Day 3"))
  expect tab.is_disabled("Later page")
  tab.click("Earlier page")
  tab.click("Tear out")
  tab.click("Cancel")
  expect tab.texts(css(".close-up h2")) == ["Day 2"]
  tab.click("Tear out")
  tab.click("Tear it out")
  tab.reload()
  tab.click(role(:tab, "Album (2)"))
  expect tab.texts(css(".gallery strong")) == ["Day 3", "Day 1"]
}

// Saves a dish's first days, whose lace is a blob at `x`. Days that are caught up on can be pressed
// in the same instant, so these all are.
fn store_pages(tab: BrowserTab, seed: u32, days: Int, x: F64, since_epoch: Duration) {
  var dish = Dish(seed)
  dish.set_mold(Point { x })
  for day in 1..=days {
    dish.pulses = day * pulses_per_day
    page = Pressing(dish, Moment.epoch() + since_epoch)
    tab.store_file("album/{page.id}", json.encode(page).bytes)
  }
}

fn reopen_album(tab: BrowserTab, pages: Int) {
  tab.reload()
  tab.click(role(:tab, "Album ({pages})"))
}

fn days_shown(tab: BrowserTab) -> List<Text> { tab.texts(css(".gallery strong")) }

fn days_down(from: Int, to: Int) -> List<Text> {
  List.filled_by(from - to + 1, index => "Day {from - index}")
}

test "a close-up turns to a page that isn't listed yet, and can tear it out" {
  tab = open_page()
  store_pages(tab, 7, 21, 0.0, 1h)
  reopen_album(tab, 21)
  tab.click(css(".gallery li:last-child button"))
  tab.click("Earlier page")
  expect tab.texts(css(".close-up h2")) == ["Day 1"] and tab.is_disabled("Earlier page")
  for step in ["Tear out", "Tear it out"] { tab.click(step) }
  expect_listed(tab, days_down(21, 2), 0)
}

fn has_lace_at(tab: BrowserTab, place: Int, x: F64) -> Bool {
  canvas = ".gallery li:nth-child({place}) canvas"
  colors_near(tab, canvas, x, 0.0).any(color => color.r > 150)
}

test "an album of hundreds of pages from two dishes lists them all in order, and takes more" {
  set_time_limit(300s)
  var dish = Dish(1)
  dish.set_mold(Point {})
  dish.pulses = pulses_per_day - 1
  tab = open_saved(dish)
  store_pages(tab, 9, 190, -20.0, 1h)
  store_pages(tab, 8, 115, 20.0, 2h)
  reopen_album(tab, 305)
  days = days_down(115, 1) + days_down(190, 1)
  expect_listed(tab, days, 0)
  for press in 1..=15 {
    tab.click("Earlier pages")
    expect_listed(tab, days, 20 * press)
  }

  expect tab.is_visible("301–305 of 305")
  expect has_lace_at(tab, 5, -20.0) and not has_lace_at(tab, 5, 20.0)
  for _ in 0..10 { tab.click("Later pages") }
  expect has_lace_at(tab, 15, 20.0) and not has_lace_at(tab, 15, -20.0)

  // Each dish has a first day, and only one of them goes.
  tab.click(css(".gallery li:nth-child(15) button"))
  for step in ["Tear out", "Tear it out"] { tab.click(step) }
  expect_listed(tab, days_down(115, 2) + days_down(190, 1), 100)

  tab.click(role(:tab, "Dish"))
  tab.click("A day a minute")
  wait(1s)
  reopen_album(tab, 305)
  expect days_shown(tab) == days_down(1, 1) + days_down(115, 97)
}

test "going back through the album doesn't add to the pictures that are listed" {
  set_time_limit(120s)
  tab = open_page()
  store_pages(tab, 7, 41, 0.0, 1h)
  reopen_album(tab, 41)
  tab.click("Earlier pages")
  expect tab.count(css(".gallery canvas")) == 20
}

// The list is `days` from `start` on, up to twenty of them, and the controls say so.
fn expect_listed(tab: BrowserTab, days: [Text], start: Int) {
  end = min(start + 20, days.size)
  expect days_shown(tab) == days[start..end]
  expect tab.count(css(".gallery canvas")) == end - start
  if days.size <= 20 {
    expect not tab.is_visible(css(".pager"))
  } else {
    expect tab.texts(css(".pager > *"))
      == ["Later pages", "{start + 1}–{end} of {days.size}", "Earlier pages"]
    expect tab.is_disabled("Later pages") == (start == 0)
    expect tab.is_disabled("Earlier pages") == (end == days.size)
  }
}

test "in an album of any size, each page is listed once each way, twenty at a time" {
  set_time_limit(180s)
  pages = each(1, 20, 21, 40, 41)
  tab = open_page()
  store_pages(tab, 7, pages, 0.0, 1h)
  reopen_album(tab, pages)
  last_list = (pages - 1) / 20
  always(
    () => tab.count(css(".gallery canvas")) <= 20,
    () => {
      for list in 0..=last_list {
        expect_listed(tab, days_down(pages, 1), 20 * list)
        if list < last_list { tab.click("Earlier pages") }
      }

      for list in reverse 0..last_list {
        tab.click("Later pages")
        expect_listed(tab, days_down(pages, 1), 20 * list)
      }
    },
  )
}

test "tearing out the last list shows the one before, which stays when a page is added" {
  set_time_limit(120s)
  pages = each(21, 41)
  tab = open_page()
  store_pages(tab, 7, pages, 0.0, 1h)
  reopen_album(tab, pages)
  for _ in 0..pages / 20 { tab.click("Earlier pages") }
  expect tab.is_visible("{pages}–{pages} of {pages}")
  for step in [css(".mount"), "Tear out", "Tear it out"] { tab.click(step) }
  expect_listed(tab, days_down(pages, 2), pages - 21)
  store_pages(tab, 8, 1, 0.0, 2h)
  expect_listed(tab, days_down(1, 1) + days_down(pages, 2), pages - 21)
}

test "each list is shown from its top, where the keyboard goes on from, and fits a phone" {
  set_time_limit(120s)
  tab = open_page()
  tab.resize(340, 700)
  store_pages(tab, 7, 40, 0.0, 1h)
  reopen_album(tab, 40)
  top = tab.bounding_box(css(".gallery")).y
  for step in ["Earlier pages", "Later pages"] {
    tab.hover(step)
    expect tab.bounding_box(css(".gallery")).y < 0.0
      and not tab.overflows_horizontally(css(".pager"))
    tab.press_in(step, "enter")
    expect tab.bounding_box(css(".gallery")).y == top
    tab.press("tab")
    expect tab.is_focused(css(".gallery li:first-child button"))
  }
}
