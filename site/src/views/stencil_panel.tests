import test_tabs { css }
import ../helpers { drag, is_cut_at, open_page, point_at }

with test_tabs

test "a cut shows in every layer of the fold, and Undo takes it back" {
  tab = open_page()
  expect is_cut_at(tab, 0.0, -7.0) and tab.is_disabled("Undo")
  tab.click("Blank")
  tab.click("Half")
  drag(tab, [(10.0, 5.0), (10.0, 20.0)])
  expect is_cut_at(tab, 10.0, 18.0) and is_cut_at(tab, -10.0, 18.0)
  expect not is_cut_at(tab, 10.0, -18.0) and not is_cut_at(tab, 0.0, -7.0)
  tab.click("Undo")
  expect not is_cut_at(tab, 10.0, 18.0)
  tab.click("Undo")
  expect is_cut_at(tab, 0.0, -7.0) and tab.is_disabled("Undo")
}

test "moving over the paper doesn't cut it, and a click pricks a hole" {
  tab = open_page()
  tab.click("Blank")
  drag(tab, [(0.0, 0.0)])
  point_at(tab, 0.0, 20.0)
  expect is_cut_at(tab, 0.0, 0.0) and not is_cut_at(tab, 0.0, 10.0)
}

test "a second finger is ignored, and an interrupted cut is dropped" {
  tab = open_page()
  tab.click("Blank")
  tab.click("Flat")
  tab.finger_down(css("#surface"), 0.0, 0.0)
  tab.finger_down(css("#surface"), -20.0, 0.0, finger: 2)
  tab.finger_move(css("#surface"), -20.0, 10.0, finger: 2)
  tab.finger_up(finger: 2)
  tab.finger_move(css("#surface"), 20.0, 0.0)
  expect is_cut_at(tab, 10.0, 0.0) and not is_cut_at(tab, -20.0, 5.0)
  tab.cancel_touch()
  expect not is_cut_at(tab, 10.0, 0.0)
}

test "the keyboard can cut too" {
  tab = open_page()
  tab.click("Blank")
  tab.click("Flat")
  tab.focus(css("#surface"))
  tab.key_down("space")
  for _ in 0..4 { tab.press("right") }
  tab.key_up("space")
  for _ in 0..4 { tab.press("down") }
  expect is_cut_at(tab, 5.0, 0.0) and not is_cut_at(tab, 6.0, 4.0)
}
