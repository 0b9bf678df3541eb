// Tests of when a press on the dish uses a tool, and where.
import test_tabs { BrowserTab, css, wait }
import ../helpers {
  drag, lace_line, number_in, open_bare_dish, open_saved, point_at, ringed_dish, saved_bench,
  saved_dish, silken_doily, strand_count,
}
import ../rules/geometry { Point }
import ../rules/mesh

with test_tabs

fn open_doily_with_knife(width: Int, height: Int) -> BrowserTab {
  tab = open_saved(silken_doily())
  tab.resize(width, height)
  tab.click("Knife")
  tab
}

fn expect_lace(tab: BrowserTab, strands: Int, eyelets: Int) {
  expect strand_count(saved_dish(tab).silk.widths) == strands
  expect lace_line(tab).contains(" {eyelets} eyelets")
}

// The place on the dish that's behind a button's middle.
fn place_behind(tab: BrowserTab, button: Str) -> Point {
  (box, surface) = (tab.bounding_box(button), tab.bounding_box(css("#surface")))
  Point {
    x: (box.x + box.width / 2.0 - surface.x) * 80.0 / surface.width - 40.0,
    y: (box.y + box.height / 2.0 - surface.y) * 80.0 / surface.width - 40.0,
  }
}

test "a double click on Cancel doesn't cut the doily, and a touch a second later does" {
  set_time_limit(180s)
  (question, width, height) = each(("Lift the lace", 1920, 1080), ("Start a clean dish", 1280, 800))
  tab = open_doily_with_knife(width, height)
  tab.click(question)
  behind = place_behind(tab, "Cancel")
  tab.click("Cancel")
  wait(150ms)
  drag(tab, [(behind.x, behind.y)])
  expect not tab.is_visible("Cancel") and saved_dish(tab).ground.grooves.is_empty()
  expect_lace(tab, 2075, 128)
  wait(1s)
  drag(tab, [(0.0, -34.0)])
  expect_lace(tab, 2069, 127)
}

test "two quick clicks on the dish itself both count" {
  tab = open_bare_dish()
  drag(tab, [(-20.0, 10.0)])
  wait(150ms)
  drag(tab, [(-20.0, 10.0)])
  expect number_in(tab, "#served") == 60
}

type Pointer = mouse | finger

fn move_to(tab: BrowserTab, pointer: Pointer, to: Point) {
  if pointer == :finger {
    tab.finger_move(css("#surface"), to.x, to.y)
  } else {
    point_at(tab, to.x, to.y)
  }
}

fn press_at(tab: BrowserTab, pointer: Pointer, at: Point) {
  if pointer == :finger { return tab.finger_down(css("#surface"), at.x, at.y) }
  point_at(tab, at.x, at.y)
  tab.pointer_down()
}

fn let_go(tab: BrowserTab, pointer: Pointer) {
  if pointer == :finger { tab.finger_up() } else { tab.pointer_up() }
}

// The dish, the tin and the stencil. The rest of a save changes by itself, as lace is filed.
fn handiwork(tab: BrowserTab) -> Text { saved_bench(tab).cut_text(`"schedule"`).0 }

// Whether a short stroke from a place changes anything.
fn has_effect(tab: BrowserTab, pointer: Pointer, from: Point) -> Bool {
  before = handiwork(tab)
  press_at(tab, pointer, from)
  move_to(tab, pointer, from.toward(Point {}, 0.1))
  let_go(tab, pointer)
  handiwork(tab) != before
}

table Answer | tool: Str | opener: Str          | button: Str {
  keep_lace  | "Knife"   | "Lift the lace"      | "Cancel"
  lift_lace  | "Lamp"    | "Lift the lace"      | "Lift it"
  keep_dish  | "Crumbs"  | "Start a clean dish" | "Cancel"
  wash_dish  | "Knife"   | "Start a clean dish" | "Wash the dish"
  read_notes | "Knife"   | "Care notes"         | "Close the notes"
}

test "no button's second click or tap uses a tool, but a later press does, or one elsewhere" {
  set_time_limit(300s)
  (answer, pointer) = (Answer.all[each(0..Answer.all.size)], each(Pointer.mouse, Pointer.finger))
  var dish = ringed_dish(10)
  dish.set_mold(Point { y: -20.0 })
  tab = open_saved(dish)
  tab.resize(1920, 1080)
  for step in [answer.tool, answer.opener] { tab.click(step) }
  behind = place_behind(tab, answer.button)
  if pointer == :finger { tab.tap(answer.button) } else { tab.click(answer.button) }
  expect not has_effect(tab, pointer, behind)
  expect has_effect(tab, pointer, behind.toward(Point {}, 8.0 / behind.length()))
  wait(450ms)
  expect not has_effect(tab, pointer, behind.plus(Point { x: -1.0, y: -1.0 }))
  wait(100ms)
  expect has_effect(tab, pointer, behind)
}

test "nor does the second half of a double click that closed a dialog from outside it" {
  tab = open_bare_dish()
  point_at(tab, -34.0, 0.0)
  tab.press_in("Care notes", "enter")
  tab.pointer_down()
  tab.pointer_up()
  expect not tab.is_visible("Close the notes") and not has_effect(tab, :mouse, Point { x: -34.0 })
  wait(550ms)
  expect has_effect(tab, :mouse, Point { x: -34.0 })
}

test "changing from the knife and back in one press leaves just the first nick" {
  set_time_limit(120s)
  tab = open_doily_with_knife(1280, 800)
  press_at(tab, :mouse, Point { y: -34.0 })
  tab.press("b")
  for (x, y) in [(24.0, -24.0), (35.0, 0.0), (24.0, 24.0), (0.0, 35.0)] { point_at(tab, x, y) }
  tab.press("k")
  point_at(tab, 0.0, 34.0)
  tab.pointer_up()
  expect_lace(tab, 2069, 127)
}

test "changing from the brush and back in one press leaves its crumbs where they were" {
  tab = open_bare_dish()
  drag(tab, [(-20.0, 10.0)])
  tab.press("b")
  tab.pointer_down()
  tab.press("c")
  point_at(tab, 20.0, 10.0)
  tab.press("b")
  point_at(tab, 20.5, 10.0)
  tab.pointer_up()
  heaps = saved_dish(tab).flour.heaps
  expect number_in(tab, "#served") == 30
  expect mesh.sites_around(Point { x: -20.0, y: 10.0 }, 2.0).sum(site => Int(heaps[site])) == 30
}
