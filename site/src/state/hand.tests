// Tests of when a press on the dish uses a tool, and where.
import test_tabs { BrowserTab, css, wait }
import ../helpers {
  drag, heaps_at, is_cut_at, lace_line, number_in, open_bare_dish, open_clean_dish, open_saved,
  place_behind, point_at, ringed_dish, saved_dish, silken_doily, stored_bench, strand_count,
}
import ../rules/dish { Dish }
import ../rules/geometry { Point, Segment }
import ../rules/mesh

with test_tabs

fn open_doily_with_knife(width: Int, height: Int) -> BrowserTab {
  tab = open_saved(silken_doily())
  tab.resize(width, height)
  tab.click("Knife")
  tab
}

fn expect_lace(tab: BrowserTab, strands: Int, eyelets: Int) {
  expect strand_count(saved_dish(tab).silk.widths) == strands
  expect lace_line(tab).contains(" {eyelets} eyelets")
}

test "a double click on Cancel doesn't cut the doily, and a touch a second later does" {
  set_time_limit(180s)
  (question, width, height) = each(("Lift the lace", 1920, 1080), ("Start a clean dish", 1280, 800))
  tab = open_doily_with_knife(width, height)
  tab.click(question)
  behind = place_behind(tab, "Cancel")
  tab.click("Cancel")
  wait(150ms)
  drag(tab, [(behind.x, behind.y)])
  expect not tab.is_visible("Cancel") and saved_dish(tab).ground.grooves.is_empty()
  expect_lace(tab, 2075, 128)
  wait(1s)
  drag(tab, [(0.0, -34.0)])
  expect_lace(tab, 2069, 127)
}

test "two quick clicks on the dish itself both count" {
  tab = open_bare_dish()
  drag(tab, [(-20.0, 10.0)])
  wait(150ms)
  drag(tab, [(-20.0, 10.0)])
  expect number_in(tab, "#served") == 60
}

// The ends of each groove, to the nearest tenth of a unit.
fn grooves_cut(tab: BrowserTab) -> List<Text> {
  saved_dish(tab).ground.grooves.map(
    groove => [groove.cut.from, groove.cut.to]
      .map(end => "({end.x.to_fixed(1)}, {end.y.to_fixed(1)})")
      .join(" to ")
  )
}

test "the knife waits for its small moves to add up, and a right click doesn't use it" {
  tab = open_bare_dish()
  tab.click("Knife")
  drag(tab, [(-20.0, 10.0), (-19.6, 10.0)])
  expect grooves_cut(tab) == ["(-20.0, 10.0) to (-20.0, 10.0)"]
  drag(tab, [(20.0, 10.0), (20.4, 10.0), (20.8, 10.0)])
  expect grooves_cut(tab)[1..] == ["(20.0, 10.0) to (20.0, 10.0)", "(20.0, 10.0) to (20.8, 10.0)"]
  tab.right_click(css("#surface"))
  tab.hide()
  expect grooves_cut(tab).size == 3
}

type Pointer = mouse | finger

fn move_to(tab: BrowserTab, pointer: Pointer, to: Point) {
  if pointer == :finger {
    tab.finger_move(css("#surface"), to.x, to.y)
  } else {
    point_at(tab, to.x, to.y)
  }
}

fn press_at(tab: BrowserTab, pointer: Pointer, at: Point) {
  if pointer == :finger { return tab.finger_down(css("#surface"), at.x, at.y) }
  point_at(tab, at.x, at.y)
  tab.pointer_down()
}

fn lift_off(tab: BrowserTab, pointer: Pointer) {
  if pointer == :finger { tab.finger_up() } else { tab.pointer_up() }
}

// The dish, the tin and the stencil. The rest of a save changes by itself, as lace is filed.
fn handiwork(tab: BrowserTab) -> Text { stored_bench(tab).cut_text(`"schedule"`).0 }

// Whether a short stroke from a place changes anything.
fn has_effect(tab: BrowserTab, pointer: Pointer, from: Point) -> Bool {
  before = handiwork(tab)
  press_at(tab, pointer, from)
  move_to(tab, pointer, from.toward(Point {}, 0.1))
  lift_off(tab, pointer)
  handiwork(tab) != before
}

table Answer | tool: Str | opener: Str          | button: Str {
  keep_lace  | "Knife"   | "Lift the lace"      | "Cancel"
  lift_lace  | "Lamp"    | "Lift the lace"      | "Lift it"
  keep_dish  | "Crumbs"  | "Start a clean dish" | "Cancel"
  wash_dish  | "Knife"   | "Start a clean dish" | "Wash the dish"
  read_notes | "Knife"   | "Care notes"         | "Close the notes"
}

test "no button's second click or tap uses a tool, but a later press does, or one elsewhere" {
  set_time_limit(300s)
  (answer, pointer) = (Answer.all[each(0..Answer.all.size)], each(Pointer.mouse, Pointer.finger))
  var dish = ringed_dish(10)
  dish.set_mold(Point { y: -20.0 })
  tab = open_saved(dish)
  tab.resize(1920, 1080)
  for step in [answer.tool, answer.opener] { tab.click(step) }
  behind = place_behind(tab, answer.button)
  if pointer == :finger { tab.tap(answer.button) } else { tab.click(answer.button) }
  expect not has_effect(tab, pointer, behind)
  expect has_effect(tab, pointer, behind.toward(Point {}, 8.0 / behind.length()))
  wait(450ms)
  expect not has_effect(tab, pointer, behind.plus(Point { x: -1.0, y: -1.0 }))
  wait(100ms)
  expect has_effect(tab, pointer, behind)
}

test "nor does the second half of a double click that closed a dialog from outside it" {
  tab = open_bare_dish()
  point_at(tab, -34.0, 0.0)
  tab.press_in("Care notes", "enter")
  tab.pointer_down()
  tab.pointer_up()
  expect not tab.is_visible("Close the notes") and not has_effect(tab, :mouse, Point { x: -34.0 })
  wait(550ms)
  expect has_effect(tab, :mouse, Point { x: -34.0 })
}

test "changing from the knife and back in one press leaves just the first nick" {
  set_time_limit(120s)
  tab = open_doily_with_knife(1280, 800)
  press_at(tab, :mouse, Point { y: -34.0 })
  tab.press("b")
  for (x, y) in [(24.0, -24.0), (35.0, 0.0), (24.0, 24.0), (0.0, 35.0)] { point_at(tab, x, y) }
  tab.press("k")
  point_at(tab, 0.0, 34.0)
  tab.pointer_up()
  expect_lace(tab, 2069, 127)
}

test "changing from the brush and back in one press leaves its crumbs where they were" {
  tab = open_bare_dish()
  drag(tab, [(-20.0, 10.0)])
  tab.press("b")
  tab.pointer_down()
  tab.press("c")
  point_at(tab, 20.0, 10.0)
  tab.press("b")
  point_at(tab, 20.5, 10.0)
  tab.pointer_up()
  expect number_in(tab, "#served") == 30 and heaps_at(saved_dish(tab), -20.0, 10.0).sum() == 30
}

// The ways in which a tool can leave the hand, other than with the last of the mold.
type Change = by_key | by_tile | to_paper | to_dried_piece

fn change_tool(tab: BrowserTab, change: Change) {
  match change {
    :by_key => tab.press("d")
    :by_tile => tab.press_in("Dry", "enter")
    :to_paper => tab.press("s")
    :to_dried_piece => tab.press_in(css(".tin button"), "enter")
  }
}

test "however a tool is changed, nothing more happens until the next press" {
  set_time_limit(300s)
  (pointer, change) = (each(Pointer.mouse, Pointer.finger), Change.all[each(0..Change.all.size)])
  tab = open_bare_dish()
  tab.press("d")
  drag(tab, [(3.0, 0.0)])
  for key in ["c", "b", "l", "k"] {
    tab.press(key)
    press_at(tab, pointer, Point { x: -20.0, y: 10.0 })
    wait(250ms)
    change_tool(tab, change)
    done = handiwork(tab)

    // The lamp comes back before the pointer has moved at all.
    if key != "l" { move_to(tab, pointer, Point { x: 20.0, y: 10.0 }) }
    if change == :to_paper { tab.press_in("Put the paper away", "enter") }
    tab.press(key)
    move_to(tab, pointer, Point { x: 20.0, y: 15.0 })
    lift_off(tab, pointer)
    expect handiwork(tab) == done and has_effect(tab, pointer, Point { x: -20.0, y: 10.0 })
  }
}

test "a press of Space ends when the tool changes, but not when the same one is chosen" {
  set_time_limit(120s)
  other = each("b", "k")
  tab = open_bare_dish()
  tab.press("k")
  tab.focus(css("#surface"))
  tab.key_down("space")
  for key in [other, "down", "down", "k", "down"] { tab.press(key) }
  tab.key_up("space")
  ends = saved_dish(tab).ground.grooves.map(groove => groove.cut.to.y)
  expect ends == if other == "k" { [0.0, 1.5, 3.0, 4.5] } else { [0.0] }
}

test "a press that scraped off the last of the mold doesn't go on to cut the next" {
  var dish = Dish(1)
  dish.mold.settle(mesh.site_count / 2 - 20, 8000)
  tab = open_saved(dish)
  tab.press("k")
  press_at(tab, :mouse, Point { x: -20.0 })
  point_at(tab, 20.0, 20.0)
  tab.press_in("Set it in the middle", "enter")
  tab.press("k")
  done = handiwork(tab)
  point_at(tab, 20.0, 25.0)
  tab.pointer_up()
  expect handiwork(tab) == done
}

test "changing between the paper knife and the sieve ends the press, and what was done stays" {
  set_time_limit(120s)
  tab = open_clean_dish()
  for step in ["Doily", "Flat"] { tab.click(step) }
  press_at(tab, :mouse, Point { x: -3.0 })
  point_at(tab, 3.0, 0.0)
  for step in ["Fetch the sieve", "Back to cutting"] { tab.press_in(step, "enter") }
  point_at(tab, 17.0, 0.0)
  tab.pointer_up()
  expect is_cut_at(tab, 0.0, 0.0) and not is_cut_at(tab, 16.0, 0.0)

  tab.click("Fetch the sieve")
  press_at(tab, :mouse, Point {})
  wait(100ms)
  for step in ["Back to cutting", "Fetch the sieve"] { tab.press_in(step, "enter") }
  sifted = number_in(tab, ".tally strong")
  point_at(tab, 20.0, 0.0)
  wait(400ms)
  expect sifted > 0 and number_in(tab, ".tally strong") == sifted
}

fn put_finger(tab: BrowserTab, finger: Int, x: F64, y: F64) {
  tab.finger_down(css("#surface"), x, y, finger: finger)
}

fn slide_finger(tab: BrowserTab, finger: Int, x: F64, y: F64) {
  tab.finger_move(css("#surface"), x, y, finger: finger)
}

test "spreading two fingers on the doily doesn't cut it, and a quick tap afterward does" {
  set_time_limit(120s)
  tab = open_doily_with_knife(390, 800)
  put_finger(tab, 1, -5.0, 0.0)
  wait(100ms)
  put_finger(tab, 2, 5.0, 0.0)
  slide_finger(tab, 1, -25.0, 0.0)
  slide_finger(tab, 2, 25.0, 0.0)
  for finger in [1, 2] { tab.finger_up(finger: finger) }
  expect saved_dish(tab).ground.grooves.is_empty()
  expect_lace(tab, 2075, 128)
  put_finger(tab, 1, 0.0, -34.0)
  tab.finger_up()
  expect_lace(tab, 2069, 127)
}

test "a second finger that lands later ends the first one's cut where it has got to" {
  set_time_limit(120s)
  tab = open_doily_with_knife(1280, 800)
  put_finger(tab, 1, -5.0, 0.0)
  slide_finger(tab, 1, -15.0, 0.0)
  wait(1s)
  put_finger(tab, 2, 5.0, 0.0)
  tab.finger_up(finger: 2)
  slide_finger(tab, 1, -25.0, 0.0)
  tab.finger_up()
  expect_lace(tab, 2061, 125)
}

// Every tool that's used while the paper is off.
const dish_tools = Tool.all.filter(tool => tool is not (:cutter | :sieve))

// The dish has a pinch of crumbs on its mold, which is at (-5, 0), and a piece in the tin.
fn open_dish_with(tool: Tool) -> BrowserTab {
  var dish = Dish(1)
  for x in [-5.0, 20.0] { dish.set_mold(Point { x }) }
  dish.sprinkle(Segment.dot(Point { x: -5.0 }))
  tab = open_saved(dish)
  tab.press("d")
  drag(tab, [(20.0, 0.0)])
  tab.click(if tool == :blob { css(".tin button") } else { tool.label })
  tab
}

test "two fingers change nothing, whatever the tool, and none acts until they've all lifted" {
  set_time_limit(300s)
  tab = open_dish_with(dish_tools[each(0..dish_tools.size)])
  before = handiwork(tab)
  for (first, second, gap, lifted_first) in [
    ("#surface", "#surface", 0ms, 1),
    ("#surface", "#surface", 190ms, 2),
    ("#surface", "h1", 100ms, 2),
    ("h1", "#surface", 100ms, 1),
    ("h1", "#surface", 1s, 1),
  ] {
    tab.finger_down(css(first), if first == "h1" { 5.0 } else { -5.0 }, 1.0)
    if first == "#surface" { slide_finger(tab, 1, -9.0, 1.0) }
    wait(gap)
    tab.finger_down(css(second), 5.0, 1.0, finger: 2)
    wait(300ms)
    tab.finger_up(finger: lifted_first)
    put_finger(tab, 3, -5.0, 0.0)
    wait(300ms)
    slide_finger(tab, 3, -15.0, 0.0)
    tab.finger_up(finger: 3)
    tab.press_in(css("#surface"), "space")
    tab.finger_up(finger: 3 - lifted_first)
    wait(300ms)
    expect handiwork(tab) == before
  }

  expect has_effect(tab, :finger, Point { x: -5.0 })
}

type Ending = lifted | held | interrupted | joined_by_another

test "one finger's bent stroke is the same, however soon and in whatever way it ends" {
  set_time_limit(300s)
  ending = Ending.all[each(0..Ending.all.size)]
  tab = open_bare_dish()
  tab.press("k")
  put_finger(tab, 1, -20.0, 0.0)
  slide_finger(tab, 1, -20.0, 8.0)
  slide_finger(tab, 1, -12.0, 8.0)
  match ending {
    :lifted => tab.finger_up()
    :held => wait(200ms)
    :interrupted => tab.cancel_touch()
    :joined_by_another => {
      wait(210ms)
      put_finger(tab, 2, 20.0, 0.0)
      for finger in [1, 2] { slide_finger(tab, finger, 0.0, -20.0) }
    }
  }

  // Hiding the tab saves the dish. A finger slides in eight moves.
  tab.hide()
  grooves = saved_dish(tab).ground.grooves
  expect grooves.size == 17
  var from = Point { x: -20.0 }
  for step, groove in grooves {
    to = Point { x: -20.0 + F64(max(0, step - 8)), y: F64(min(step, 8)) }
    expect groove.cut.from.distance_to(from) < 0.15 and groove.cut.to.distance_to(to) < 0.15
    from = to
  }
}

test "a finger whose tool is changed before it has started uses neither" {
  tab = open_bare_dish()
  before = handiwork(tab)
  put_finger(tab, 1, -20.0, 0.0)
  tab.press("k")
  wait(300ms)
  tab.finger_up()
  expect handiwork(tab) == before
}

test "a quick finger that sets the mold doesn't go on to drop crumbs along its path" {
  tab = open_saved(Dish(1))
  tab.click("Put the paper away")
  put_finger(tab, 1, -20.0, 0.0)
  slide_finger(tab, 1, -10.0, 0.0)
  tab.finger_up()
  expect tab.is_visible("Crumbs") and number_in(tab, "#served") == 0
}

// While another button is down, a browser reports the main one's release only as a move without it.
test "a press ends with the mouse's main button, even if there's no pointerup" {
  set_time_limit(120s)
  tab = open_bare_dish()
  for key in ["k", "c", "b", "l"] {
    tab.press(key)
    press_at(tab, :mouse, Point { x: -20.0 })
    tab.press(key)
    done = handiwork(tab)
    tab.fire_event(css("#surface"), "pointermove")
    point_at(tab, 20.0, 0.0)
    tab.pointer_up()
    expect handiwork(tab) == done
  }
}
