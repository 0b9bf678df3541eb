import codec
import test_tabs { BrowserTab, css, role, wait }
import ../helpers {
  bench_contents, clock, drag, is_cut_at, lift_as, number_in, open_growing_doily,
  open_just_before_midnight, open_page, open_saved, put_a_cut_in_the_drawer, rename_as, ringed_dish,
  saved_dish, stored_bench, watch_for_a_second,
}
import ../rules/dish { Dish, pulses_per_day }
import ../rules/geometry { Point, Segment }
import ../rules/mesh

with test_tabs

fn panel(tab: BrowserTab) -> List<Text> { tab.texts(css(".panel")) }

test "a reload keeps everything, even what was done a moment before" {
  set_time_limit(120s)
  tab = open_growing_doily()
  wait(4s)
  for step in ["Pause", "Dry"] { tab.click(step) }
  drag(tab, [(8.0, 0.0)])
  tab.click("Lamp")
  drag(tab, [(20.0, 0.0)])
  tab.click("Crumbs")
  before = panel(tab)
  tab.reload()
  wait(3s)
  expect panel(tab) == before and tab.count(css(".tin button")) == 1
}

test "a stencil that's half cut is still on the dish after a reload" {
  tab = open_page()
  tab.click("Blank")
  drag(tab, [(0.0, 5.0), (0.0, 20.0)])
  tab.reload()
  expect tab.is_visible("Cut a stencil")
  expect is_cut_at(tab, 0.0, 18.0) and not is_cut_at(tab, 0.0, 34.0)
}

test "of two tabs, only the one that was last asked tends the dish" {
  set_time_limit(120s)
  first = open_growing_doily()
  wait(3s)
  second = open_page()
  expect first.is_visible("Tend it here") and not second.is_visible("Tend it here")
  stopped_at = clock(first)
  drag(second, [(17.0, 0.0)])
  wait(6s)
  second.click("Pause")
  wait(3s)
  expect clock(first) == stopped_at and clock(second) != stopped_at
  first.hide()
  first.show()
  first.click("Tend it here")
  expect panel(first) == panel(second) and second.is_visible("Tend it here")
}

test "a tab that slept through another's save doesn't save over it" {
  tab = open_page()
  newer = stored_bench(tab)
  tab.click("Moth")
  tab.hide()
  tab.store(:local, "bench", newer, is_heard: false)
  tab.show()
  wait(4s)
  expect stored_bench(tab) == newer and tab.is_visible("Tend it here")
}

test "a saved dish whose crumbs don't add up is set aside" {
  tab = open_page()
  saved = stored_bench(tab)
  damaged = saved.replace(`"served":0`, `"served":5`)
  tab.store(:local, "bench", damaged)
  tab.reload()
  expect tab.is_visible("The saved dish couldn't be read, so this is a clean one.")
  expect tab.stored(:local, "bench.unread") == damaged
  tab.click("Put the paper away")
  expect number_in(tab, "#served") == 0
}

test "a dish that was saved with a byte for each heap opens with the same crumbs" {
  var dish = Dish(1)
  for x in [-20.0, -20.0, 15.0] { dish.sprinkle(Segment.dot(Point { x, y: 10.0 })) }
  dish.flour.eat_crumb(mesh.sites_around(Point { x: -20.0, y: 10.0 }, 1.0)[0])
  tab = open_saved(dish)
  saved = stored_bench(tab)
  as_bytes = codec.base64(dish.flour.heaps.map(heap => u8(heap)))
  older = saved.replace(
    `"stet_version":2,"heaps":` + json.encode(dish.flour.heaps),
    `"heaps":"` + as_bytes + `"`,
  )

  expect older != saved
  tab.store(:local, "bench", older)
  tab.reload()
  expect number_in(tab, "#eaten") == 1 and saved_dish(tab) == dish
}

test "if the browser has no room, the mold lives on and is saved once there is" {
  set_time_limit(120s)
  tab = open_growing_doily()
  tab.set_storage_full(true)
  wait(8s)
  expect clock(tab) == "Day 1 · 03:00" and not tab.is_visible("Tend it here")
  expect tab.has_text(css("body"), "couldn't be saved")
  tab.set_storage_full(false)
  tab.reload()
  expect clock(tab) == "Day 1 · 03:00"
}

test "a cut that's made just before another window takes over is kept" {
  first = open_page()
  first.click("Blank")
  drag(first, [(0.0, 5.0), (0.0, 20.0)])
  expect is_cut_at(open_page(), 0.0, 18.0)
}

// Hiding a tab saves all that it has, which should be no more than the deed has saved already.
fn expect_saved_at_once(tab: BrowserTab, deed: fn()) {
  before = bench_contents(tab)
  deed()
  at_once = bench_contents(tab)
  tab.hide()
  tab.show()
  expect at_once == bench_contents(tab) and at_once != before
}

test "all that the keeper does is saved as it's done, by mouse, finger or key" {
  set_time_limit(180s)
  tab = open_growing_doily()
  expect_saved_at_once(tab, () => tab.press("p"))
  for tool in ["Crumbs", "Lamp", "Knife"] {
    tab.click(tool)
    expect_saved_at_once(tab, () => drag(tab, [(12.0, 0.0), (20.0, 0.0)]))
    tab.press_in(css("#surface"), "up")
    expect_saved_at_once(tab, () => tab.press("space"))
    tab.finger_down(css("#surface"), -17.0, 0.0)
    expect_saved_at_once(tab, () => tab.finger_up())
  }

  tab.click("Dry")
  expect_saved_at_once(tab, () => drag(tab, [(0.0, 0.0)]))
  tab.click(css(".tin button"))
  for step in ["Set it in the middle", "Feed through a stencil", "Moth", "Undo"] {
    expect_saved_at_once(tab, () => tab.click(step))
  }

  expect_saved_at_once(tab, () => drag(tab, [(0.0, 5.0), (0.0, 20.0)]))
  tab.click("Fetch the sieve")
  expect_saved_at_once(tab, () => drag(tab, [(0.0, 15.0)]))
  tab.click("Sift it all for me")
  expect_saved_at_once(tab, () => {
    while not tab.is_visible("Paused") { wait(100ms) }
  })

  tab.click("Start a clean dish")
  expect_saved_at_once(tab, () => tab.click("Wash the dish"))
}

type Work = growing | washing | drying | cutting_paper | tearing_out

fn do_work(tab: BrowserTab, work: Work) {
  match work {
    :growing => watch_for_a_second(tab)
    :washing => for step in ["Start a clean dish", "Wash the dish"] { tab.click(step) }
    :drying => {
      tab.click("Dry")
      drag(tab, [(0.0, 0.0)])
    }
    :cutting_paper => for step in ["Feed through a stencil", "Moth"] { tab.click(step) }
    :tearing_out => {
      watch_for_a_second(tab)
      for step in [role(:tab, "Album (1)"), css(".mount"), "Tear out", "Tear it out"] {
        tab.click(step)
      }

      tab.click(role(:tab, "Dish"))
    }
  }
}

test "whatever is done while the browser has no room is saved, unasked, once there is" {
  set_time_limit(300s)
  first = open_just_before_midnight()
  first.set_storage_full(true)
  do_work(first, Work.all[each(0..Work.all.size)])
  wait(11s)
  first.set_storage_full(false)
  wait(11s)
  shown = first.texts(css(".app > header, .panel"))
  expect open_page().texts(css(".app > header, .panel")) == shown
}

test "a stencil, a page and a new name that all find no room are each kept once there is" {
  set_time_limit(180s)
  var dish = ringed_dish(10)
  dish.set_mold(Point { y: 20.0 })
  dish.pulses = pulses_per_day - 1
  tab = open_saved(dish)
  lift_as(tab, "Cuff")
  wait(4s)
  tab.set_storage_full(true)
  tab.click("Feed through a stencil")
  put_a_cut_in_the_drawer(tab)
  tab.click("Put the paper away")
  watch_for_a_second(tab)
  for step in [role(:tab, "Finished (1)"), css(".frame")] { tab.click(step) }
  rename_as(tab, "Collar")
  wait(11s)
  tab.set_storage_full(false)
  wait(15s)
  tab.reload()
  expect clock(tab) == "Day 2 · 00:00"
  tab.click("Feed through a stencil")
  expect tab.count(css(".drawer li")) == 1
  expect tab.texts(role(:tab)) == ["Dish", "Album (1)", "Finished (1)"]
  tab.click(role(:tab, "Finished (1)"))
  expect tab.texts(css(".frame strong")) == ["Collar"]
}
