import test_tabs { css, wait }
import ../helpers { number_in, open_growing_doily }

with test_tabs

test "the crumbs always add up, as the mold eats them and its lace grows" {
  set_time_limit(120s)
  tab = open_growing_doily()
  served = number_in(tab, "#served")
  expect served > 4000 and number_in(tab, "#uneaten") == served

  // Each site of a new blob holds 8,000 units, and uses 480 a day.
  expect tab.texts(css("#pieces li")) == ["All in one piece Reserves for 16 days"]
  expect tab.texts(css("#grade")) == ["Loose threads, 0 eyelets Netting takes 10"]
  tab.click("Four days a minute")
  for _ in 0..4 {
    eaten_before = number_in(tab, "#eaten")
    wait(2s)
    expect number_in(tab, "#eaten") > eaten_before and number_in(tab, "#served") == served
    expect number_in(tab, "#uneaten") + number_in(tab, "#eaten") == served
  }

  expect tab.has_text(css("#grade"), "Heirloom lace, ")
}
