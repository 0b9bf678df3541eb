// Tests of the brush on the page. Its rules are tested in rules/brush.tests.
import test_tabs { BrowserTab, css, wait }
import ../helpers {
  drag, heaps_at, lace_line, open_bare_dish, open_page, open_saved, point_at, saved_dish,
  silken_doily, spots_with_crumbs, strand_count,
}
import ../rules/dish { Dish }
import ../rules/geometry { Point }
import ../rules/mesh

with test_tabs

fn figures(tab: BrowserTab) -> List<Text> { tab.texts(css(".figures dd")) }

test "a pinch is brushed aside, drawn only where it ends up, and is there after a reload" {
  set_time_limit(120s)
  tab = open_bare_dish()
  drag(tab, [(-20.0, 10.0)])
  expect spots_with_crumbs(tab, Point { x: -20.0, y: 10.0 }, 2.0) >= 5
  tab.click("Brush")
  expect tab.has_text(css(".tiles + .hint"), "Drag to push crumbs aside.")
  drag(tab, [(-20.0, 10.0), (-20.0, 0.0), (-20.0, -10.0)])
  expect tab.attribute(css(".reach"), "r") == "2"
  for _ in 0..2 {
    expect [10.0, 0.0, -10.0].map(y => spots_with_crumbs(tab, Point { x: -20.0, y }, 2.0))
      == [0, 0, 18]
    expect heaps_at(saved_dish(tab), -20.0, -10.0) == List.filled(6, 1) + List.filled(12, 2)
    expect figures(tab) == ["30", "30", "0"]
    tab.reload()
    tab.set_frame_rate(1)
  }
}

test "it takes the pinches on its path, even under the lamp, and leaves the one beside it" {
  set_time_limit(120s)
  tab = open_bare_dish()
  for place in [(-20.0, 10.0), (-20.0, 0.0), (-15.0, 0.0)] { drag(tab, [place]) }
  tab.click("Lamp")
  drag(tab, [(-20.0, 0.0)])
  before = saved_dish(tab).flour
  tab.click("Brush")
  drag(tab, [(-20.0, 10.0), (-20.0, -10.0)])
  expect heaps_at(saved_dish(tab), -20.0, -10.0) == List.filled(18, 3)
    and figures(tab) == ["78", "78", "0"]
  after = saved_dish(tab).flour
  expect heaps_at(saved_dish(tab), -15.0, 0.0).sum() == 24
  expect mesh.sites_around(Point { x: -15.0 }, 2.0)
    .all(site => after.heaps[site] == before.heaps[site])
}

test "a new press leaves behind the crumbs that the last one pushed" {
  tab = open_bare_dish()
  drag(tab, [(-20.0, 10.0)])
  tab.click("Brush")
  drag(tab, [(-20.0, 10.0), (-20.0, -10.0)])
  drag(tab, [(20.0, 10.0), (20.0, -10.0)])
  expect heaps_at(saved_dish(tab), -20.0, -10.0).sum() == 30
}

test "it works by the keyboard alone" {
  set_time_limit(120s)
  tab = open_bare_dish()
  tab.press_in(css("#surface"), "space")
  tab.press("b")
  tab.key_down("space")
  for _ in 0..4 { tab.press("right") }
  tab.key_up("space")
  tab.press("right")
  expect heaps_at(saved_dish(tab), 6.0, 0.0) == List.filled(12, 2) + List.filled(2, 3)
  expect figures(tab) == ["30", "30", "0"]
}

test "a stroke through the doily changes nothing but its crumbs" {
  set_time_limit(180s)
  doily = silken_doily()
  tab = open_saved(doily)
  tab.click("Brush")
  drag(tab, [(0.0, -34.0), (0.0, 0.0)])
  expect heaps_at(saved_dish(tab), 0.0, 0.0) == List.filled(9, 2) + List.filled(9, 3)
  expect tab.texts(css("#pieces span")) == ["All in one piece"]
  expect lace_line(tab) == "Your lace: Lace, 128 eyelets Fine lace takes 150"
  dish = saved_dish(tab)
  expect dish == Dish { ..doily, flour: dish.flour } and strand_count(dish.silk.widths) == 2075
}

test "the crumbs follow its last small move, and come back with it from past the rim" {
  set_time_limit(120s)
  tab = open_bare_dish()
  drag(tab, [(20.0, 20.0)])
  served = saved_dish(tab).flour.served
  tab.click("Brush")
  drag(tab, [(20.0, 20.0), (39.0, 39.0), (39.0, -39.0), (20.0, -20.0), (19.6, -19.6)])
  expect served > 0 and heaps_at(saved_dish(tab), 19.6, -19.6).sum() == served
}

test "crumbs that are being pushed are still on the dish if the page is reloaded" {
  set_time_limit(120s)
  tab = open_bare_dish()
  drag(tab, [(-20.0, 10.0)])
  for step in ["Brush", "A day a minute"] { tab.click(step) }
  point_at(tab, -20.0, 10.0)
  tab.pointer_down()
  point_at(tab, -20.0, -10.0)
  expect figures(tab) == ["30", "30", "0"]
  tab.reload()
  expect heaps_at(saved_dish(tab), -20.0, -10.0).sum() == 30
}

test "a tab that takes over draws the crumbs where the other brushed them" {
  set_time_limit(120s)
  first = open_bare_dish()
  drag(first, [(-20.0, 10.0)])
  expect spots_with_crumbs(first, Point { x: -20.0, y: 10.0 }, 2.0) >= 5
  second = open_page()
  second.click("Brush")
  drag(second, [(-20.0, 10.0), (-20.0, -10.0)])
  first.click("Tend it here")
  expect [10.0, -10.0].map(y => spots_with_crumbs(first, Point { x: -20.0, y }, 2.0)) == [0, 18]
}

test "the five tools fit a phone, where a finger brushes" {
  set_time_limit(120s)
  tab = open_bare_dish()
  drag(tab, [(-20.0, 10.0)])
  tab.resize(320, 700)
  expect tab.texts(css(".tile")) == ["Crumbs", "Lamp", "Knife", "Dry", "Brush"]
  for index in 1..=5 {
    tile = css(".tile:nth-child({index})")
    box = tab.bounding_box(tile)
    expect box.width >= 44.0 and box.x + box.width <= 320.0 and not tab.overflows_horizontally(tile)
  }

  tab.tap("Brush")
  tab.finger_down(css("#surface"), -20.0, 10.0)
  tab.finger_move(css("#surface"), -20.0, -10.0)
  tab.finger_up()
  expect heaps_at(saved_dish(tab), -20.0, -10.0).sum() == 30
}
