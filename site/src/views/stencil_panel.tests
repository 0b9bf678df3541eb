import json
import test_tabs { BrowserTab, css, wait }
import ../helpers {
  color_at, drag, has_flour_near, is_cut_at, number_in, open_clean_dish, open_page, point_at,
}
import ../rules/dice { Dice }
import ../rules/geometry { Point }
import ../rules/stencil { Cut }

with test_tabs

test "a cut shows in every layer of the fold, and Undo takes it back" {
  set_time_limit(120s)
  tab = open_page()
  expect is_cut_at(tab, 0.0, -7.0) and tab.is_disabled("Undo")
  tab.click("Blank")
  tab.click("Half")
  drag(tab, [(10.0, 5.0), (10.0, 20.0)])
  expect is_cut_at(tab, 10.0, 18.0) and is_cut_at(tab, -10.0, 18.0)
  expect not is_cut_at(tab, 10.0, -18.0) and not is_cut_at(tab, 0.0, -7.0)
  tab.click("Undo")
  expect not is_cut_at(tab, 10.0, 18.0)
  tab.click("Undo")
  expect is_cut_at(tab, 0.0, -7.0) and tab.is_disabled("Undo")
}

test "moving over the paper doesn't cut it, and a click pricks a hole" {
  tab = open_page()
  tab.click("Blank")
  drag(tab, [(0.0, 0.0)])
  point_at(tab, 0.0, 20.0)
  expect is_cut_at(tab, 0.0, 0.0) and not is_cut_at(tab, 0.0, 10.0)
}

test "a second finger is ignored, and an interrupted cut is dropped" {
  tab = open_page()
  tab.click("Blank")
  tab.click("Flat")
  tab.finger_down(css("#surface"), 0.0, 0.0)
  tab.finger_down(css("#surface"), -20.0, 0.0, finger: 2)
  tab.finger_move(css("#surface"), -20.0, 10.0, finger: 2)
  tab.finger_up(finger: 2)
  tab.finger_move(css("#surface"), 20.0, 0.0)
  expect is_cut_at(tab, 10.0, 0.0) and not is_cut_at(tab, -20.0, 5.0)
  tab.cancel_touch()
  expect not is_cut_at(tab, 10.0, 0.0)
}

test "the keyboard can cut too" {
  set_time_limit(120s)
  tab = open_page()
  tab.click("Blank")
  tab.click("Flat")
  tab.focus(css("#surface"))
  tab.key_down("space")
  for _ in 0..4 { tab.press("right") }
  tab.key_up("space")
  for _ in 0..4 { tab.press("down") }
  expect is_cut_at(tab, 5.0, 0.0) and not is_cut_at(tab, 6.0, 4.0)
}

test "flour falls through the slits under the sieve, for as long as it's held" {
  tab = open_clean_dish()
  tab.click("Blank")
  expect tab.is_disabled("Fetch the sieve")
  tab.click("Flat")
  drag(tab, [(-30.0, 0.0), (30.0, 0.0)])
  tab.click("Fetch the sieve")
  drag(tab, [(0.0, 25.0)])
  expect number_in(tab, ".tally strong") == 0
  point_at(tab, -20.0, 0.0)
  tab.pointer_down()
  wait(400ms)
  tab.pointer_up()
  sifted = number_in(tab, ".tally strong")
  point_at(tab, 20.0, 0.0)
  wait(1s)
  expect sifted > 200 and number_in(tab, ".tally strong") == sifted
  expect has_flour_near(tab, -20.0, 0.0)
  expect not has_flour_near(tab, -20.0, 4.0) and not has_flour_near(tab, 20.0, 0.0)
}

test "going back to cutting stops the sieve, and leaves the paper down" {
  tab = open_clean_dish()
  tab.click("Fetch the sieve")
  tab.click("Sift it all for me")
  wait(200ms)
  tab.click("Back to cutting")
  wait(3s)
  expect tab.is_visible("Cut a stencil")
  expect has_flour_near(tab, 0.0, -7.0) and not has_flour_near(tab, 0.0, -34.0)
}

test "after sifting, the paper is lifted and the mold goes where the dish is touched" {
  set_time_limit(120s)
  tab = open_clean_dish()
  tab.click("Fetch the sieve")
  tab.click("Sift it all for me")
  wait(3s)
  expect tab.is_visible("Set the mold") and has_flour_near(tab, 0.0, -34.0)
  drag(tab, [(15.0, -10.0)])
  wait(1s)
  color = color_at(tab, "#mold", 15.0, -10.0)
  expect color.a > 100 and color.r > 200 and color.b < 120
  expect color_at(tab, "#mold", 0.0, 0.0).a == 0
}

fn kept_count(tab: BrowserTab) -> Int { tab.count(css(".drawer li")) }

fn open_with_slit_kept() -> BrowserTab {
  tab = open_page()
  for step in ["Blank", "Flat"] { tab.click(step) }
  drag(tab, [(-2.0, 0.0), (2.0, 0.0)])
  expect not tab.is_visible("Your stencils")
  for step in ["Daisy", "Moth"] { tab.click(step) }
  tab.reload()
  tab
}

test "a stencil that was cut by hand outlasts choosing a pattern, and a reload" {
  set_time_limit(120s)
  tab = open_with_slit_kept()
  expect tab.is_visible("Your stencils") and kept_count(tab) == 1
  tab.click("Your stencil 1")
  expect is_cut_at(tab, 1.0, 0.0) and not is_cut_at(tab, 0.0, -12.0)
  tab.click("Doily")
  expect kept_count(tab) == 1
}

fn picture_has_slit(tab: BrowserTab, place: Int, x: F64, y: F64) -> Bool {
  color_at(tab, ".drawer li:nth-child({place}) canvas", x, y).a > 100
}

test "a kept stencil's copy can be cut, and each outlasts a clean dish until it's thrown away" {
  set_time_limit(120s)
  tab = open_with_slit_kept()
  for step in ["Your stencil 1", "Flat"] { tab.click(step) }
  drag(tab, [(10.0, 10.0), (14.0, 10.0)])
  for step in ["Doily", "Put the paper away", "Start a clean dish", "Wash the dish"] {
    tab.click(step)
  }

  for step in ["Throw away stencil 1", "Cancel"] { tab.click(step) }
  expect kept_count(tab) == 2
  expect picture_has_slit(tab, 1, 0.0, 0.0) and picture_has_slit(tab, 1, 12.0, 10.0)
  expect picture_has_slit(tab, 2, 0.0, 0.0) and not picture_has_slit(tab, 2, 12.0, 10.0)
  for step in ["Throw away stencil 1", "Throw it away"] { tab.click(step) }
  expect kept_count(tab) == 1
  tab.reload()
  tab.click("Your stencil 1")
  expect kept_count(tab) == 1 and is_cut_at(tab, 0.0, 0.0) and not is_cut_at(tab, 12.0, 10.0)
  for step in ["Throw away stencil 1", "Throw it away"] { tab.click(step) }
  expect not tab.is_visible("Your stencils")
}

test "no pattern counts as hand cut for having been saved and read back" {
  set_time_limit(120s)
  tab = open_page()
  for pattern in Pattern.all {
    tab.click(pattern.label)
    tab.reload()
  }

  tab.click("Doily")
  expect kept_count(tab) == 0
}

// Each is a pinprick, from the oldest at (-30, 0) to the newest at (30, 0).
fn open_crowded_drawer() -> BrowserTab {
  tab = open_page()
  for number in 0..=120 {
    stencil = Stencil { cuts: [Cut(:flat, Point { x: F64(number) / 2.0 - 30.0 })] }
    tab.store_file("drawer/{number}", json.encode(Kept { id: "{number}", number, stencil }).bytes)
  }

  tab.reload()
  tab
}

test "a crowded drawer scrolls, keeps the sieve near, and works by finger and by key" {
  set_time_limit(180s)
  tab = open_crowded_drawer()
  tab.resize(each(1280, 340), 800)
  expect kept_count(tab) == 121 and not tab.overflows_horizontally(css(".drawer"))
  expect tab.bounding_box("Fetch the sieve").y - tab.bounding_box(css(".drawer")).y < 300.0

  expect tab.count(css(".drawer canvas")) == 50 and picture_has_slit(tab, 1, 30.0, 0.0)
  tab.tap("Your stencil 121")
  expect is_cut_at(tab, -30.0, 0.0)
  expect tab.count(css(".drawer canvas")) < 60 and picture_has_slit(tab, 121, -30.0, 0.0)
  tab.press_in("Blank", "tab")
  tab.press("enter")
  expect is_cut_at(tab, 30.0, 0.0) and not is_cut_at(tab, -30.0, 0.0)

  for key in ["tab", "enter"] { tab.press(key) }
  tab.press_in("Throw it away", "enter")
  for step in ["Throw away stencil 120", "Throw it away"] { tab.tap(step) }
  expect kept_count(tab) == 119
}

// The model's sheet is a pattern's name, and the places where it has been pricked since.
data Sheet { pattern: Text, pricks: List<F64> = [] }
data Desk { sheet: Sheet, earlier: List<Sheet> = [], drawer: List<Sheet> = [] }

type Deed = blank | daisy | choose_kept | throw_away | undo | reload | wash
data Turn { pricks_first: Bool, deed: Deed, pick: u32 }

// No pattern has a slit near these.
const prick_places = [-2.0, 2.0]

fn Desk.lay(edit self, take next: Sheet) {
  if next != @sheet { @earlier.push(replace(edit @sheet, next)) }
}

fn Desk.choose(edit self, tab: BrowserTab, label: Str, take next: Sheet) {
  tab.click(label)
  if not @sheet.pricks.is_empty() and not @drawer.has(@sheet) { @drawer.insert(0, @sheet) }
  @lay(next)
}

fn Desk.play(edit self, tab: BrowserTab, turn: Turn) {
  if turn.pricks_first {
    x = prick_places[turn.pick % 2]
    tab.click("Flat")
    drag(tab, [(x, 0.0)])
    @lay(Sheet { ..@sheet, pricks: @sheet.pricks + [x] })
  }

  if turn.deed is :choose_kept | :throw_away and @drawer.is_empty() { return }
  place = Int(turn.pick) % max(1, @drawer.size)
  match turn.deed {
    :blank => @choose(tab, "Blank", Sheet { pattern: "Blank" })
    :daisy => @choose(tab, "Daisy", Sheet { pattern: "Daisy" })
    :choose_kept => @choose(tab, "Your stencil {place + 1}", @drawer[place])
    :throw_away => {
      for step in ["Throw away stencil {place + 1}", "Throw it away"] { tab.click(step) }
      _ = @drawer.remove(place)
    }
    :undo => if @earlier.pop() is some(sheet) {
      tab.click("Undo")
      @sheet = sheet
    }
    :reload => {
      tab.reload()
      @earlier.clear()
    }
    :wash => for step in ["Put the paper away", "Start a clean dish", "Wash the dish"] {
      tab.click(step)
    }
  }
}

// Only the daisy has a slit at the first of these places, and only the doily at the second.
fn Sheet.is_drawn_by(self, has_slit: fn(F64, F64) -> Bool) -> Bool {
  has_slit(34.0, 0.0) == (@pattern == "Daisy")
    and has_slit(0.0, -25.0) == (@pattern == "Doily")
    and prick_places.all(x => has_slit(x, 0.0) == @pricks.has(x))
}

// Each run is a whole session in Chromium, so there are a few long ones.
test "whatever is cut, chosen, undone or thrown away, the paper and drawer match a plain list" {
  set_time_limit(300s)
  tab = open_page()
  tab.resize(390, 800)
  var desk = Desk { sheet: Sheet { pattern: "Doily" } }
  var dice = Dice { state: u32(each(0..4)) }
  for _ in 0..24 {
    deed = Deed.all[dice.below(u32(Deed.all.size))]
    desk.play(tab, Turn { pricks_first: dice.one_in(2), deed, pick: dice.below(1000) })
    expect kept_count(tab) == desk.drawer.size
    expect tab.is_disabled("Undo") == desk.earlier.is_empty()
  }

  expect desk.sheet.is_drawn_by((x, y) => is_cut_at(tab, x, y))
  for place, sheet in desk.drawer {
    expect sheet.is_drawn_by((x, y) => picture_has_slit(tab, place + 1, x, y))
  }
}
