import json
import ../helpers { heaps_at, silken_doily }
import ./dish { Dish }

fn place(x: F64, y: F64) -> Point { Point { x, y } }

// Drags the brush through these places, and returns whether it ends up with any crumbs.
fn drag(edit dish: Dish, places: [Point]) -> ignorable Bool {
  var pile = List<Site>()
  for index, to in places {
    pile = dish.sweep(Segment { from: places[max(0, index - 1)], to }, pile)
  }

  not pile.is_empty()
}

fn pinched_at(places: [Point]) -> Dish {
  var dish = Dish(1)
  dish.set_mold(Point {})
  for at in places { dish.sprinkle(Segment.dot(at)) }
  dish
}

test "a pinch ends up under the brush, whether it's dragged in one step or many" {
  steps = each(1, 7, 200)
  (from, to) = (place(-20.0, 10.0), place(-20.0, -10.0))
  var dish = pinched_at([from])
  drag(edit dish, List.filled_by(steps + 1, step => from.toward(to, F64(step) / F64(steps))))
  expect dish.flour.on_dish() == 30
  expect heaps_at(dish, to.x, to.y) == List.filled(6, 1) + List.filled(12, 2)
}

test "a touch evens out the crumbs under it, with the odd ones nearest to its middle" {
  var dish = Dish(1)
  dish.flour.drop_crumb(mesh.sites_around(place(11.5, 0.0), 0.8)[0])
  middle = mesh.sites_around(place(10.0, 0.0), 0.5)[0]
  expect drag(edit dish, [mesh.position(middle)]) and dish.flour.heaps[middle] == 1
  evened = copy dish
  expect drag(edit dish, [mesh.position(middle)]) and dish == evened
}

test "crumbs come off the mold, out of the light and out of a groove, and nothing else changes" {
  set_time_limit(120s)
  var before = silken_doily()
  before.cut(Segment { from: place(-5.0, -29.0), to: place(5.0, -29.0) })
  before.ground.lamp = place(0.0, -20.0)
  before.sprinkle(Segment.dot(place(0.0, -29.0)))
  pinch = before.flour.served - 8277
  var dish = copy before
  drag(edit dish, [place(0.0, -34.0), Point {}])
  expect pinch > 0 and heaps_at(dish, 0.0, 0.0).sum() == 45 + pinch
  expect dish == Dish { ..before, flour: dish.flour }
}

test "a whole dish of flour fits on one spot, which outlasts a save and draws the mold" {
  set_time_limit(120s)
  var dish = Dish(1), pile = List<Site>()
  for _ in 0..2 {
    for site in mesh.sites_around(Point {}, 40.0) {
      for _ in 0..12 { dish.flour.drop_crumb(site) }
    }

    for row in -12..=12 {
      y = 3.0 * F64(row)
      pile = dish.sweep(Segment { from: place(-45.0, y), to: place(45.0, y) }, pile)
    }
  }

  [spot] = pile else panic("they should be on one spot")
  expect dish.flour.heaps[spot] == dish.flour.served and dish.flour.served > 100_000
  expect json.decode<Dish>(json.encode(dish)) == dish
  dish.set_mold(mesh.position(spot).within(28.0))
  for _ in 0..120 { dish.pulse() }
  expect dish.mold.covers(spot)
}

test "crumbs wait at the rim while the brush is past it, and come along if it comes back" {
  var dish = pinched_at([place(30.0, 0.0)])
  outward = [place(30.0, 0.0), place(45.0, 0.0), place(45.0, 45.0)]
  var left = copy dish
  drag(edit left, outward)
  expect heaps_at(left, 36.0, 0.0).last() == dish.flour.served
  drag(edit dish, outward + [place(0.0, 45.0), place(0.0, 20.0)])
  expect heaps_at(dish, 0.0, 20.0).sum() == dish.flour.served
}

// This goes by README.md's rules for the brush, and measures every site against the whole drag.
test "a drag gathers the crumbs that it reaches evenly under its end, and leaves all the rest" (
  path: [(i8, i8); 4],
  pinches: [(i8, i8); 6],
  length: u8,
) {
  set_time_limit(120s)
  places = path[..1 + length % 4].map(((x, y)) => place(F64(x) / 3.0, F64(y) / 3.0))
  var before = pinched_at([])
  for index in 1..pinches.size {
    ends = pinches[index - 1..=index].map(((x, y)) => place(F64(x) / 3.0, F64(y) / 3.0))
    before.sprinkle(Segment { from: ends[0], to: ends[1] })
  }

  var dish = copy before
  has_crumbs = drag(edit dish, places)
  steps = List.filled_by(places.size, index => Segment {
    from: places[max(0, index - 1)],
    to: places[index],
  })

  var pushed = 0, under = List<Int>(), behind = List<Int>()
  for site in 0..site_count {
    (at, heap) = (mesh.position(site), Int(dish.flour.heaps[site]))
    is_reached = mesh.is_on_dish(site) and steps.any(step => step.distance_to(at) <= 2.0)
    if not is_reached {
      expect heap == before.flour.heaps[site]
      continue
    }

    pushed += before.flour.heaps[site]
    if at.distance_to(places[places.size - 1]) <= 2.0 {
      under.push(heap)
    } else {
      behind.push(heap)
    }
  }

  expect has_crumbs == (pushed > 0) and dish == Dish { ..before, flour: dish.flour }
  expect (dish.flour.served, dish.flour.eaten) == (before.flour.served, 0)
  if under.is_empty() {
    expect behind.sum() == pushed and behind.count(heap => heap > 0) <= 1
  } else {
    expect under.sum() == pushed and under.all(one => under.all(other => one - other <= 1))
  }
}
