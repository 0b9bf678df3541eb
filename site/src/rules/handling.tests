// Tests in which the keeper does whatever is drawn, while the mold lives on.
import json
import ./census
import ./dish { Dish, food_per_crumb, pulses_per_hour }
import ./geometry { Point, Segment }
import ./mesh { Link, Site, far_end, link_count, near_end, neighbor, position, site_count }
import ./stencil { Cut, Stencil }
import ./tin { Tin }

type Deed = set_mold | sprinkle | sift | sweep | cut | aim_lamp | switch_off | dry | wake | save
data Handling { deed: Deed, from: (i8, i8), to: (i8, i8), piece: u8 }

data Bench { dish: Dish, tin: Tin }

fn place(at: (i8, i8)) -> Point { Point { x: F64(at.0) / 4.0, y: F64(at.1) / 4.0 } }

// The dish is bare, and there are two pieces in the tin.
fn Bench.new(seed: u32) -> Bench {
  var dish = Dish(seed), tin = Tin()
  for food in [900, 30_000] {
    dish.mold.settle(site_count / 2, u32(food))
    tin.dry(edit dish.mold, Point {}, 1)
  }

  Bench { dish, tin }
}

fn Bench.handle(edit self, handling: Handling) {
  before = self
  @attempt(handling) catch _ { expect self == before }
}

fn Bench.attempt(edit self, handling: Handling) {
  (from, to) = (place(handling.from), place(handling.to))
  match handling.deed {
    :set_mold => @dish.set_mold(from)
    :sprinkle => @dish.sprinkle(Segment { from, to })
    :sift => {
      stencil = Stencil { cuts: [Cut { fold: :in_four, points: [from, to] }] }
      @dish.sift(from, stencil.openings())
    }
    :sweep => _ = @dish.sweep(Segment { from, to }, [])
    :cut => @dish.cut(Segment { from, to })
    :aim_lamp => @dish.ground.lamp = from
    :switch_off => @dish.ground.lamp = none
    :dry => @tin.dry(edit @dish.mold, from, 1)
    :wake => if not @tin.keepsakes.is_empty() {
      index = Int(handling.piece) % @tin.keepsakes.size
      @tin.wake(index, edit @dish.mold, @dish.ground, from)
    }
    :save => {
      expect json.decode<Dish>(json.encode(@dish)) == @dish
      expect json.decode<Tin>(json.encode(@tin)) == @tin
    }
  }
}

// Covers the middle of the dish with hungry mold, on crumbs.
fn Bench.fill_the_middle(edit self) {
  for site in mesh.sites_around(Point {}, 6.0) {
    @dish.mold.settle(site, 150)
    for _ in 0..4 { @dish.flour.drop_crumb(site) }
  }
}

// The sites of each piece. Pieces that are joined at either end of a pulse count as one.
fn pieces_during(before: Dish, after: Dish) -> List<List<Site>> {
  var is_seen = List.filled(site_count, false), pieces = List<List<Site>>()
  for start in 0..site_count {
    if is_seen[start] or not (before.mold.covers(start) or after.mold.covers(start)) { continue }
    is_seen[start] = true
    var piece = List<Site>(), waiting: List<Site> = [start]
    while waiting.pop() is some(site) {
      piece.push(site)
      for way in 0..6 {
        next = neighbor(site, way)
        is_joined = before.mold.has_vein(site, way) or after.mold.has_vein(site, way)
        if is_joined and not is_seen[next] {
          is_seen[next] = true
          waiting.push(next)
        }
      }
    }

    pieces.push(piece)
  }

  pieces
}

fn Bench.pulse_and_audit(edit self) {
  before = @dish
  @dish.pulse()
  var all_eaten = 0
  for piece in pieces_during(before, @dish) {
    eaten = piece.sum(site => Int(before.flour.heaps[site]) - @dish.flour.heaps[site])
    gained = piece.sum(site => Int(@dish.mold.reserves[site]) - before.mold.reserves[site])
    expect gained == eaten * food_per_crumb - piece.count(site => before.mold.covers(site))
    all_eaten += eaten
  }

  expect all_eaten == before.flour.on_dish() - @dish.flour.on_dish()
}

test "however it's handled, each piece gains only what it eats, and loses only its upkeep" (
  handlings: [Handling; 12],
  starts_on_crumbs: Bool,
  seed: u32,
) {
  set_time_limit(300s)
  var bench = Bench(seed)
  if starts_on_crumbs { bench.fill_the_middle() } else { bench.dish.set_mold(Point {}) }
  for handling in handlings {
    bench.handle(handling)
    for _ in 0..pulses_per_hour / 2 { bench.pulse_and_audit() }
    expect census.pieces(bench.dish).sum(piece => piece.food)
      == bench.dish.mold.reserves.sum(reserve => Int(reserve))
  }
}

// This goes by the line alone, and knows nothing of grooves.
fn links_across(angle: F64) -> List<Link> {
  is_left = List.filled_by(site_count, site => position(site).turned(-angle).y > 0.0)
  var found = List<Link>()
  for link in 0..link_count {
    if is_left[near_end(link)] != is_left[far_end(link)] { found.push(link) }
  }

  found
}

// Cuts right across the dish, and handles it every five hours until the cut's last hour.
fn expect_cut_to_last(angle: F64, handlings: [Handling; 8], seed: u32) {
  var bench = Bench(seed)
  bench.fill_the_middle()
  bench.dish.cut(Segment { from: Point.polar(38.0, angle), to: Point.polar(-38.0, angle) })
  severed = links_across(angle)
  for pulse in 0..36 * pulses_per_hour {
    if pulse % (5 * pulses_per_hour) == 0 {
      bench.handle(handlings[pulse / (5 * pulses_per_hour)])
      expect severed.all(link => bench.dish.mold.widths[link] == 0)
    }

    bench.dish.pulse()
    expect severed.all(link => bench.dish.mold.widths[link] == 0)
  }
}

test "a cut lasts until it heals, whatever the keeper does" (
  degrees: u8,
  handlings: [Handling; 8],
  seed: u32,
) {
  set_time_limit(300s)
  expect_cut_to_last(F64(degrees).to_radians(), handlings, seed)
}

test "a cut lasts though each thing is done right on top of it" {
  set_time_limit(120s)
  deed = Deed.all[each(0..Deed.all.size)]
  expect_cut_to_last(0.3, [Handling { deed, from: (0, -1), to: (2, 12), piece: 1 }; 8], 1)
}
