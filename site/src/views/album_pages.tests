import test_tabs { css, role, wait }
import ../helpers { clock, colors_near, number_in, open_grown_doily, open_page }

with test_tabs

test "an empty album says how it fills" {
  tab = open_page()
  tab.click(role(:tab, "Album"))
  expect tab.is_visible("Nothing is pressed yet")
}

test "the lace that's on the dish at midnight is the lace in the album" {
  set_time_limit(180s)
  tab = open_grown_doily()
  wait(4s)
  expect tab.is_visible(role(:tab, "Album"))
  while clock(tab) != "Day 2 · 00:00" { wait(25ms) }
  tab.click("Pause")
  (grade, eaten) = (tab.texts(css("#grade span"))[0], number_in(tab, "#eaten"))
  tab.click(role(:tab, "Album (1)"))
  expect tab.texts(css(".album li")) == ["Day 1 Mar 1, 2027 {grade}"]
  expect colors_near(tab, ".album canvas", 29.0, -17.0).any(color => color.r > 180)
  expect colors_near(tab, ".album canvas", 34.0, 0.0).all(color => color.r < 100)

  tab.click(css(".mount"))
  expect tab.texts(css(".close-up hgroup p"))
    == ["{grade} · {eaten.with_commas()} crumbs eaten so far"]
  tab.click("Save picture")

  // The browser encodes the picture in real time, which the page's clock says nothing about.
  while tab.downloads().is_empty() { wait(100ms) }
  [picture] = tab.downloads() else panic("there should be one download")
  expect picture.name == "slime-mold-lace-day-1.png" and picture.body[1..4] == "PNG".bytes
}

test "pages are newest first, can be turned and torn out, and outlast a reload" {
  set_time_limit(180s)
  tab = open_page()
  for step in ["Put the paper away", "Set it in the middle", "Four days a minute"] {
    tab.click(step)
  }

  wait(48s)
  tab.click("Pause")
  tab.click(role(:tab, "Album (3)"))
  tab.click(css(".mount", showing: "Day 3"))
  expect tab.is_disabled("Later page")
  tab.click("Earlier page")
  tab.click("Tear out")
  tab.click("Cancel")
  expect tab.texts(css(".close-up h2")) == ["Day 2"]
  tab.click("Tear out")
  tab.click("Tear it out")
  tab.reload()
  tab.click(role(:tab, "Album (2)"))
  expect tab.texts(css(".album strong")) == ["Day 3", "Day 1"]
}
