// Tests of how the drawer is saved. What goes in it is tested in views/stencil_panel.tests.
import test_tabs { BrowserTab, css, wait }
import ../helpers { drag, is_cut_at, open_bench, open_page, put_a_cut_in_the_drawer, stored_bench }

with test_tabs

fn expect_just_that_cut_in_the_drawer(tab: BrowserTab) {
  tab.click("Your stencil 1")
  expect is_cut_at(tab, 0.0, 0.0) and tab.count(css(".drawer li")) == 1
}

test "a stencil that's put in the drawer while the browser has no room is kept once there is" {
  set_time_limit(120s)
  tab = open_page()
  tab.set_storage_full(true)
  put_a_cut_in_the_drawer(tab)
  wait(11s)
  tab.set_storage_full(false)
  wait(15s)
  expect_just_that_cut_in_the_drawer(open_page())
}

// A page can be closed between the two saves. The other browser has the bench's alone.
test "a stencil is kept just once, whether or not the drawer was saved along with the bench" {
  set_time_limit(120s)
  first = open_page()
  put_a_cut_in_the_drawer(first)
  bench = stored_bench(first)
  first.close()
  expect_just_that_cut_in_the_drawer(open_bench(bench, browser: each("tab", "other")))
}

test "sheets that were saved only with the bench are filed in order, and each just once" {
  set_time_limit(120s)
  first = open_page()
  first.set_storage_full(true)
  put_a_cut_in_the_drawer(first)
  for step in ["Undo", "Blank"] { first.click(step) }
  drag(first, [(0.0, 20.0)])
  first.click("Moth")
  first.set_storage_full(false)
  wait(3s)
  tab = open_bench(stored_bench(first), browser: "other")
  expect tab.count(css(".drawer li")) == 2
  tab.click("Your stencil 2")
  expect is_cut_at(tab, 0.0, 0.0) and not is_cut_at(tab, 0.0, 20.0)
}

test "a stencil that's thrown away before the drawer could be saved doesn't come back" {
  set_time_limit(120s)
  tab = open_page()
  tab.set_storage_full(true)
  put_a_cut_in_the_drawer(tab)
  for step in ["Undo", "Moth", "Throw away stencil 1", "Throw it away"] { tab.click(step) }
  tab.set_storage_full(false)
  tab.reload()
  expect not tab.is_visible("Your stencils")
}

test "the last stencil stays out of the drawer, though it was thrown away with no room" {
  set_time_limit(120s)
  tab = open_page()
  put_a_cut_in_the_drawer(tab)
  tab.set_storage_full(true)
  for step in ["Throw away stencil 1", "Throw it away"] { tab.click(step) }
  tab.set_storage_full(false)
  wait(15s)
  expect not open_page().is_visible("Your stencils")
}

test "two tabs that take turns fill one drawer" {
  set_time_limit(120s)
  first = open_page()
  put_a_cut_in_the_drawer(first)
  second = open_page()
  drag(second, [(0.0, 20.0)])
  put_a_cut_in_the_drawer(second)
  first.click("Tend it here")
  for step in ["Throw away stencil 1", "Throw it away"] { first.click(step) }
  second.click("Tend it here")
  expect_just_that_cut_in_the_drawer(second)
}
