import ./census

fn Dish.pass_hours(edit self, hours: Int) {
  for _ in 0..hours * pulses_per_hour { @pulse() }
}

fn Dish.is_alive_near(self, at: Point, reach: F64) -> Bool {
  mesh.sites_around(at, reach).any(site => @mold.covers(site))
}

test "the mold finds two heaps, and after a day keeps little but the way between them" {
  (west, east) = (Point { x: -14.0 }, Point { x: 14.0 })
  var dish = Dish(1)
  for heap in [west, west, east, east] { dish.sprinkle(heap) }
  dish.set_mold(Point {})
  dish.pass_hours(24)
  expect dish.is_alive_near(west, 1.0) and dish.is_alive_near(east, 1.0)
  expect dish.flour.eaten > 0
  [piece] = census.pieces(dish) else panic("it should be in one piece")
  expect piece.sites < 150
}

test "a mold that's never fed draws back from its trail, and is gone in three weeks" {
  set_time_limit(120s)
  var dish = Dish(1)
  dish.set_mold(Point {})
  dish.pass_hours(24)
  expect census.pieces(dish).size == 1
  expect mesh.sites_around(Point {}, 6.0).any(site => {
    not dish.mold.covers(site) and not dish.ground.is_fresh(site)
  })

  while dish.day() < 21 and not census.pieces(dish).is_empty() { dish.pass_hours(1) }
  expect census.pieces(dish).is_empty()
}
