// Steps and questions that the page's tests share. Places are in the dish's own units.
import json { Json }
import test_tabs { BrowserTab, TestColor, css, open_blank_tab, open_tab, wait }
import ./paint/agar { crumb_place_and_size }
import ./paint/strands
import ./paint/weave { Weave }
import ./rules/dish { Dish, pulses_per_day, pulses_per_hour }
import ./rules/geometry { Point, Segment }
import ./rules/mesh
import ./rules/mood { mood_of }
import ./rules/networks { largest_network }
import ./rules/patterns { Pattern }
import ./rules/sieve
import ./rules/stencil { Stencil }

// On a first visit the dish takes its seed from the page's random numbers, and any change to the
// code may shift those. So a test that relies on how flour falls or mold grows opens a saved dish.
pub fn open_page() -> BrowserTab {
  tab = open_tab("/")
  tab.set_frame_rate(1)
  tab
}

// Opens the page on a bench as it was stored. Tabs share their storage if they're in one browser.
pub fn open_bench(bench: Str, browser: Str = "tab") -> BrowserTab {
  tab = open_blank_tab(browser: browser)
  tab.store(:local, "bench", bench)
  tab.visit("/")
  tab.set_frame_rate(1)
  tab
}

pub fn point_at(tab: BrowserTab, x: F64, y: F64) { tab.point_at(css("#surface"), x, y) }

pub fn drag(tab: BrowserTab, places: [(F64, F64)]) {
  for index, (x, y) in places {
    point_at(tab, x, y)
    if index == 0 { tab.pointer_down() }
  }

  tab.pointer_up()
}

// The place on the dish that's at or behind the middle of an element.
pub fn place_behind(tab: BrowserTab, target: Str) -> Point {
  (box, surface) = (tab.bounding_box(target), tab.bounding_box(css("#surface")))
  Point {
    x: (box.x + box.width / 2.0 - surface.x) * 80.0 / surface.width - 40.0,
    y: (box.y + box.height / 2.0 - surface.y) * 80.0 / surface.width - 40.0,
  }
}

pub fn color_at(tab: BrowserTab, canvas: Str, x: F64, y: F64) -> TestColor {
  scale = tab.bounding_box(css(canvas)).width / 80.0
  tab.color_at(css(canvas), (x + 40.0) * scale, (y + 40.0) * scale)
}

pub fn is_cut_at(tab: BrowserTab, x: F64, y: F64) -> Bool {
  wait(1s)
  color_at(tab, "#paper", x, y).a == 0
}

// The colors along a short line across a place.
pub fn colors_near(tab: BrowserTab, canvas: Str, x: F64, y: F64) -> List<TestColor> {
  List.filled_by(21, index => color_at(tab, canvas, x + F64(index - 10) * 0.15, y))
}

pub fn has_flour_near(tab: BrowserTab, x: F64, y: F64) -> Bool {
  colors_near(tab, "#agar", x, y).any(color => color.r > 120 and color.r > color.b)
}

// How many of the spots within reach of a place have a crumb drawn.
pub fn spots_with_crumbs(tab: BrowserTab, place: Point, reach: F64) -> Int {
  wait(1s)
  var drawn = 0
  for site in mesh.sites_around(place, reach) {
    (at, _) = crumb_place_and_size(site, 0)
    if color_at(tab, "#agar", at.x, at.y).r > 70 { drawn += 1 }
  }

  drawn
}

// The heaps within 2 units of a place, from the smallest up.
pub fn heaps_at(dish: Dish, x: F64, y: F64) -> List<Int> {
  mesh.sites_around(Point { x, y }, 2.0).map(site => Int(dish.flour.heaps[site])).sorted()
}

pub fn number_in(tab: BrowserTab, selector: Str) -> Int {
  [text] = tab.texts(css(selector)) else panic("{selector} should match one element")
  text.replace(",", "").to_int() else panic("{text} should be a number")
}

pub fn has_mold_near(tab: BrowserTab, x: F64, y: F64) -> Bool {
  colors_near(tab, "#mold", x, y).any(color => color.a > 100)
}

pub fn has_silk_near(tab: BrowserTab, canvas: Str, x: F64, y: F64) -> Bool {
  colors_near(tab, canvas, x, y).any(color => color.a > 200 and color.b > 180)
}

pub fn lace_line(tab: BrowserTab) -> Text { tab.texts(css("#lace")).join("") }

pub fn clock(tab: BrowserTab) -> Text { tab.texts(css("[role=timer]")).join("") }

// Lets a paused dish go on for a second, which is eight pulses, and pauses it again.
pub fn watch_for_a_second(tab: BrowserTab) {
  tab.click("A day a minute")
  wait(1s)
  tab.click("Pause")
}

// Opens the page on a dish that was saved with this schedule.
pub fn open_saved(
  dish: Dish,
  schedule: Str = `{"pace":"paused"}`,
  stencil: Stencil = Stencil {},
) -> BrowserTab {
  rest = `"tin":{"keepsakes":[]},"schedule":` + schedule
  saved = json.encode(Saved { bench: SavedBench { dish, stencil } })
  open_bench(saved.replace(`{"dish":`, "\{" + rest + `,"dish":`))
}

// This is just as on a first visit, but always has the same seed.
pub fn open_clean_dish() -> BrowserTab {
  open_saved(Dish(4_196_761_589), schedule: `{"pace":"steady"}`, stencil: Pattern.doily.stencil())
}

pub fn open_growing_doily() -> BrowserTab {
  tab = open_clean_dish()
  tab.click("Fetch the sieve")
  tab.click("Sift it all for me")
  wait(2s)
  tab.click("Set it in the middle")
  tab
}

data SavedBench { dish: Dish, stencil: Stencil }
SavedBench is Json

data Saved { bench: SavedBench }
Saved is Json { is_saved = true }

// The bench's save, just as the browser has it.
pub fn stored_bench(tab: BrowserTab) -> Text {
  tab.stored(:local, "bench") else panic("a page saves as it opens")
}

// This leaves out when it was saved and by which tab, so that two saves can be compared.
pub fn bench_contents(tab: BrowserTab) -> Text { stored_bench(tab).cut_text(`"seen_at"`).0 }

pub fn saved_dish(tab: BrowserTab) -> Dish { json.decode<Saved>(stored_bench(tab)).bench.dish }

// It's paused, with a new mold in its middle and no flour.
pub fn open_bare_dish() -> BrowserTab {
  var dish = Dish(1)
  dish.set_mold(Point {})
  open_saved(dish)
}

// It has crumbs too, since a visit to a bare dish starts with the paper down.
pub fn open_just_before_midnight() -> BrowserTab {
  var dish = Dish(1)
  dish.sprinkle(Segment.dot(Point {}))
  dish.set_mold(Point {})
  dish.pulses = pulses_per_day - 1
  open_saved(dish)
}

// The mold is one speck with food for 15 hours, on the line of the doily's inner ring.
pub fn open_lean_dish() -> BrowserTab {
  var dish = Dish(1)
  dish.mold.settle(mesh.site_count / 2 + 7, 300)
  tab = open_saved(dish)
  tab.click("Four days a minute")
  tab
}

// It has lived on its reserves until it dozed, and then spent itself reaching for a distant pinch.
pub fn weak_mold(seed: u32) -> Dish {
  var dish = Dish(seed)
  dish.set_mold(Point {})
  while mood_of(dish) != :hungry { dish.pulse() }
  dish.sprinkle(Segment.dot(Point { x: 33.0 }))
  for _ in 0..2 * pulses_per_hour { dish.pulse() }
  while mood_of(dish) is not (:hungry | :absent) { dish.pulse() }
  dish
}

// It's 16:00 on the first day, and time is going fast.
pub fn open_grown_doily() -> BrowserTab {
  tab = open_growing_doily()
  tab.click("Four days a minute")
  wait(10300ms)
  tab
}

// This does what "Sift it all for me" does.
pub fn sift_through(edit dish: Dish, stencil: Stencil) {
  openings = stencil.openings()
  for place in sieve.tour() { dish.sift(place, openings) }
}

pub fn sift_all(edit dish: Dish, pattern: Pattern) { sift_through(edit dish, pattern.stencil()) }

pub fn pass_midnights(edit dish: Dish, count: Int) {
  end = (dish.pulses / pulses_per_day + count) * pulses_per_day
  while dish.pulses < end { dish.pulse() }
}

// A doily at its second midnight, when it has just left its first silk.
pub fn silken_doily() -> Dish {
  var dish = Dish(3)
  sift_all(edit dish, :doily)
  dish.set_mold(Point {})
  pass_midnights(edit dish, 2)
  dish
}

pub fn strand_count(widths: [u16]) -> Int { widths.count(width => width > 0) }

// It has no mold, and its silk is a row of rings from west to east, each of which is an eyelet.
pub fn ringed_dish(rings: Int) -> Dish {
  var dish = Dish(1), veins = List.filled(mesh.link_count, u16(0))
  for ring in 0..rings {
    var site: mesh.Site = mesh.site_count / 2 + 2 * ring - rings
    for way in 0..6 {
      veins[mesh.link(site, way)] = 600
      site = mesh.neighbor(site, way)
    }
  }

  for _ in 0..2 { dish.silk.pass_midnight(veins) }
  dish
}

pub fn put_a_cut_in_the_drawer(tab: BrowserTab) {
  for step in ["Blank", "Flat"] { tab.click(step) }
  drag(tab, [(-2.0, 0.0), (2.0, 0.0)])
  tab.click("Daisy")
}

pub fn lift_as(tab: BrowserTab, name: Str) {
  tab.click("Lift the lace")
  tab.type("Name", name)
  tab.click("Lift it")
}

// Renames the piece whose close-up is open.
pub fn rename_as(tab: BrowserTab, name: Str) {
  tab.click("Rename")
  tab.type("Name", name)
  tab.click("Rename it")
}

// The two networks of a doily that's cut from (10, -36) to (10, 36), the larger first.
pub fn doily_parts() -> List<List<u16>> {
  var dish = silken_doily()
  dish.cut(Segment { from: Point { x: 10.0, y: -36.0 }, to: Point { x: 10.0, y: 36.0 } })
  larger = largest_network(dish.silk.widths)
  dish.silk.lift(larger)
  [larger, largest_network(dish.silk.widths)]
}

// The place on a thread whose edge lies farthest in one direction.
pub data Tip { way: Point, place: Point, breadth: F64 }

// The left, right, top and bottom tips of some silk, as it's drawn on the dish.
pub fn outermost(widths: [u16]) -> List<Tip> {
  threads = Weave(widths).threads()
  var tips = List<Tip>()
  for way in [Point { x: -1.0 }, Point { x: 1.0 }, Point { y: -1.0 }, Point { y: 1.0 }] {
    var farthest = -100.0, tip = Tip { way, place: Point {}, breadth: 0.0 }
    for thread in threads {
      for step in 0..=10 {
        (place, breadth) = (thread.point_at(F64(step) / 10.0), strands.breadth(thread))
        reach = place.x * way.x + place.y * way.y + breadth / 2.0
        if reach > farthest {
          farthest = reach
          tip = Tip { way, place, breadth }
        }
      }
    }

    tips.push(tip)
  }

  tips
}

// Whether a picture has this lace's four tips as far left as right of its middle and as far above
// as below, with velvet beyond them, enlarged until they reach 36.5 or to twice the size.
pub fn has_framed(tab: BrowserTab, canvas: Str, widths: [u16]) -> Bool {
  tips = outermost(widths)
  edges = tips.map(tip => tip.place.plus(Point {}.toward(tip.way, tip.breadth / 2.0)))
  middle = Point { x: (edges[0].x + edges[1].x) / 2.0, y: (edges[2].y + edges[3].y) / 2.0 }
  scale = min(2.0, 36.5 / max(edges[1].x - middle.x, edges[3].y - middle.y))
  for tip in tips {
    at = Point {}.toward(tip.place.minus(middle), scale)
    beyond = at.plus(Point {}.toward(tip.way, scale * tip.breadth / 2.0 + 0.3))
    is_silk = color_at(tab, canvas, at.x, at.y).b > 100
    if not is_silk or color_at(tab, canvas, beyond.x, beyond.y).b > 60 { return false }
  }

  true
}
