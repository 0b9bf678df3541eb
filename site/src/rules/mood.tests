import ../helpers { sift_all, sift_through }
import ./geometry { Point, Segment }
import ./mesh { site_count }
import ./patterns { Pattern }
import ./stencil { Cut, Stencil }

test "the mold searches, feeds and fasts, and is hungry well before it starves" {
  set_time_limit(120s)
  var dish = Dish(1)
  sift_all(edit dish, each(Pattern.doily, Pattern.daisy, Pattern.snowflake, Pattern.moth))
  expect mood_of(dish) == :absent
  dish.set_mold(Point {})
  expect mood_of(dish) == :searching
  var has_fasted = false
  while mood_of(dish) != :hungry {
    if dish.flour.on_dish() > 50 and mood_of(dish) == :fasting { has_fasted = true }
    dish.pulse()
    expect dish.day() < 15
    if dish.pulses == 12 * pulses_per_hour { expect mood_of(dish) == :feeding }
  }

  expect dish.day() >= 3 and has_fasted
  expect census.pieces(dish).map(piece => piece.hours_in_reserve() >= 2) == [true]
}

test "crumbs under the lamp don't keep it from being hungry" {
  var dish = Dish(1)
  dish.mold.settle(site_count / 2, 12 * pulses_per_hour)
  expect mood_of(dish) == :fasting
  dish.mold.pay_upkeep()
  expect mood_of(dish) == :hungry
  dish.sprinkle(Segment.dot(Point { x: 20.0 }))
  expect mood_of(dish) == :searching
  dish.ground.lamp = Point { x: 20.0 }
  expect mood_of(dish) == :hungry
}

test "a blob in the middle reaches a ring of flour at the rim without going hungry" {
  set_time_limit(120s)
  ring = Cut { fold: :in_eight, points: [Point { y: -33.0 }, Point { x: 12.6, y: -30.5 }] }
  var dish = Dish(u32(each(1..5)))
  sift_through(edit dish, Stencil { cuts: [ring] })
  dish.set_mold(Point {})
  for _ in 0..16 * pulses_per_hour {
    dish.pulse()
    expect mood_of(dish) != :hungry
  }

  expect dish.flour.eaten > 500
}

test "a mold that lies only on lit crumbs isn't feeding" {
  var dish = Dish(1)
  dish.set_mold(Point {})
  for x in [0.0, 20.0] { dish.sprinkle(Segment.dot(Point { x })) }
  dish.ground.lamp = Point {}
  expect mood_of(dish) == :searching
}

test "the mood is what it would be if the lit crumbs weren't there" (
  pinches: [u8; 4],
  lamp_at: u8,
  food: u8,
) {
  var dish = Dish(1)
  for site in mesh.sites_around(Point {}, 4.0) { dish.mold.settle(site, 2 * u32(food)) }
  dish.ground.lamp = Point { x: F64(lamp_at % 24) }
  var in_shade = copy dish
  dish.sprinkle(Segment.dot(Point { x: -20.0 }))
  for x in pinches { dish.sprinkle(Segment.dot(Point { x: F64(x % 8) })) }
  for site, glare in dish.ground.survey(dish.flour).glare {
    if glare > 0 { continue }
    for _ in 0..dish.flour.heaps[site] { in_shade.flour.drop_crumb(site) }
  }

  expect mood_of(dish) == mood_of(in_shade)
}

// These figures were recorded from a run, so that any change to how a fed mold weaves is noticed.
test "a mold weaves a doily the same way each time, right up until it's hungry" {
  set_time_limit(120s)
  var dish = Dish(1)
  sift_all(edit dish, :doily)
  dish.set_mold(Point {})
  while mood_of(dish) != :hungry { dish.pulse() }
  expect (dish.pulses, dish.flour.eaten, dish.dice.state) == (2876, 8223, 984_474_552)
  expect dish.mold.widths.sum(width => Int(width)) == 156_655
}
