import json
import test_tabs { BrowserTab, css, role, wait }
import ../helpers {
  has_framed, has_silk_near, lift_as, open_page, open_saved, rename_as, ringed_dish,
}
import ../rules/dish { Dish }

with test_tabs

// Saves pieces from another dish. The first has 10 rings, and the rest are longer, with 20. The
// clock was set back between each and the next.
fn store_pieces(tab: BrowserTab, count: Int) {
  for number in 1..=count {
    dish = Dish { ..ringed_dish(if number == 1 { 10 } else { 20 }), seed: 7 }
    lifted_at = Moment.epoch() + 1h * (count - number)
    piece = Lace.on(dish, number, "Piece {number}", lifted_at) else panic("it has enough eyelets")
    tab.store_file("finished/{number}", json.encode(piece).bytes)
  }

  tab.reload()
  tab.set_frame_rate(1)
}

fn names(tab: BrowserTab) -> List<Text> { tab.texts(css(".frame strong")) }

fn pieces_down(from: Int, to: Int) -> List<Text> {
  List.filled_by(from - to + 1, index => "Piece {from - index}")
}

test "with nothing finished, the tab says how to fill it" {
  tab = open_page()
  tab.click(role(:tab, "Finished"))
  expect tab.is_visible("Nothing is finished yet") and tab.has_text(css("main"), "Lift the lace")
}

test "of 21 pieces the oldest is renamed, outlasts a reload and a wash, and is thrown away" {
  set_time_limit(180s)
  tab = open_saved(ringed_dish(10))
  store_pieces(tab, 20)
  lift_as(tab, "Piece 21")
  tab.click(role(:tab, "Finished (21)"))
  expect tab.is_visible("1–20 of 21") and names(tab) == pieces_down(21, 2)
  for step in ["Earlier pieces", css(".frame")] { tab.click(step) }
  rename_as(tab, "<b>Gran's</b> collar")
  tab.reload()
  for step in ["Put the paper away", "Start a clean dish", "Wash the dish"] { tab.click(step) }
  for step in [role(:tab, "Finished (21)"), "Earlier pieces"] { tab.click(step) }
  expect tab.is_visible("21–21 of 21") and names(tab) == ["<b>Gran's</b> collar"]
  for step in [css(".frame"), "Throw away", "Cancel"] { tab.click(step) }
  expect tab.count(css("[role=tab]", text: "Finished (21)")) == 1
  for step in ["Throw away", "Throw it away"] { tab.click(step) }
  expect names(tab) == pieces_down(21, 2) and not tab.is_visible(css(".pager"))
  tab.reload()
  expect tab.is_visible(role(:tab, "Finished (20)"))
}

test "a close-up turns to a piece that isn't listed, zooms, and saves its picture" {
  set_time_limit(180s)
  tab = open_page()
  store_pieces(tab, 21)
  for step in [role(:tab, "Finished (21)"), css("li:last-child .frame")] { tab.click(step) }
  expect tab.texts(css(".close-up hgroup")) == ["Piece 2 Netting, 20 eyelets · Day 1 · Jan 1, 1970"]
  expect has_framed(tab, ".close-up canvas", ringed_dish(20).silk.widths)
  tab.click("Earlier piece")
  expect tab.texts(css(".close-up h2")) == ["Piece 1"] and tab.is_disabled("Earlier piece")
  expect has_framed(tab, ".close-up canvas", ringed_dish(10).silk.widths)
  expect not has_silk_near(tab, ".close-up canvas", -30.0, 0.0)

  width = tab.bounding_box(css(".close-up canvas")).width
  tab.click("Zoom in")
  wait(1s)
  expect tab.bounding_box(css(".close-up canvas")).width > 1.5 * width
  tab.click("Save picture")
  while tab.downloads().is_empty() { wait(100ms) }
  [picture] = tab.downloads() else panic("there should be one download")
  expect picture.name == "slime-mold-lace-Piece 1.png" and picture.body[1..4] == "PNG".bytes
}

test "renaming starts from the piece's own name, follows the same rules, and changes nothing else" {
  set_time_limit(120s)
  tab = open_page()
  store_pieces(tab, 2)
  before = tab.stored_file("finished/1") else panic("it was stored")
  for step in [role(:tab, "Finished (2)"), css("li:first-child .frame"), "Rename"] {
    tab.click(step)
  }

  tab.type("Name", "Never mind")
  tab.press("escape")
  for step in ["Earlier piece", "Rename"] { tab.click(step) }
  expect tab.value("Name") == "Piece 1"
  tab.click("Cancel")
  for (typed, name) in [
    ("   ", "Untitled lace"),
    ("x".repeat(41), "x".repeat(40)),
    (" Cuff ", "Cuff"),
  ] {
    rename_as(tab, typed)
    expect tab.texts(css(".close-up h2")) == [name]
  }

  tab.click("Close")
  expect names(tab) == ["Piece 2", "Cuff"]
  expect tab.stored_file("finished/1")?.text() == before.text().replace("Piece 1", "Cuff")
}

fn expect_to_fit(tab: BrowserTab, parts: [Str]) {
  for part in parts {
    box = tab.bounding_box(css(part))
    expect not tab.overflows_horizontally(css(part)) and 0.0 <= box.x and box.x + box.width <= 340.0
  }
}

test "lifting, the list and the close-up all fit a phone, with the widest name" {
  set_time_limit(180s)
  tab = open_saved(ringed_dish(10))
  tab.resize(340, 700)
  store_pieces(tab, 21)
  expect_to_fit(tab, ["html", ".app > header", ".panel"])
  tab.tap("Lift the lace")
  tab.type("Name", "W".repeat(45))
  expect_to_fit(tab, [".naming"])
  for step in ["Lift it", role(:tab, "Finished (22)")] { tab.tap(step) }
  expect_to_fit(tab, ["html", ".app > header", "li:first-child .frame", ".pager"])
  tab.tap(css("li:first-child .frame"))
  expect_to_fit(tab, [".close-up", ".close-up h2"])
  tab.tap("Rename")
  expect_to_fit(tab, [".naming"])
}
