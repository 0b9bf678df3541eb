import ./census
import ./tin { Tin }

fn Dish.pass_hours(edit self, hours: Int) {
  for _ in 0..hours * pulses_per_hour { @pulse() }
}

fn Dish.is_alive_near(self, at: Point, reach: F64) -> Bool {
  mesh.sites_around(at, reach).any(site => @mold.covers(site))
}

fn Dish.crumbs_near(self, at: Point) -> Int {
  mesh.sites_around(at, 2.0).sum(site => Int(@flour.heaps[site]))
}

test "the mold finds two heaps, and after a day keeps little but the way between them" {
  (west, east) = (Point { x: -14.0 }, Point { x: 14.0 })
  var dish = Dish(1)
  for heap in [west, west, east, east] { dish.sprinkle(Segment.dot(heap)) }
  dish.set_mold(Point {})
  dish.pass_hours(24)
  expect dish.is_alive_near(west, 1.0) and dish.is_alive_near(east, 1.0)
  expect dish.flour.eaten > 0
  [piece] = census.pieces(dish) else panic("it should be in one piece")
  expect piece.sites < 150
}

test "a mold that's never fed draws back from its trail, and is gone in three weeks" {
  set_time_limit(120s)
  var dish = Dish(1)
  dish.set_mold(Point {})
  dish.pass_hours(24)
  expect census.pieces(dish).size == 1
  expect mesh.sites_around(Point {}, 6.0).any(site => {
    not dish.mold.covers(site) and not dish.ground.is_fresh(site)
  })

  while dish.day() < 21 and not census.pieces(dish).is_empty() { dish.pass_hours(1) }
  expect census.pieces(dish).is_empty()
}

const across_the_dish = Segment { from: Point { y: -38.0 }, to: Point { y: 38.0 } }

fn covered_dish(radius: F64) -> Dish {
  var dish = Dish(1)
  for site in mesh.sites_around(Point {}, radius) { dish.mold.settle(site, 100) }
  dish
}

test "the mold eats in the shade, and under the lamp only once that's off" {
  (lit, shaded) = (Point { x: -10.0 }, Point { x: 10.0 })
  var dish = covered_dish(12.0)
  for heap in [lit, shaded] { dish.sprinkle(Segment.dot(heap)) }
  served = dish
  dish.ground.lamp = lit
  dish.pass_hours(1)
  expect dish.crumbs_near(lit) == served.crumbs_near(lit)
  expect dish.crumbs_near(shaded) < served.crumbs_near(shaded)
  dish.ground.lamp = none
  dish.pass_hours(1)
  expect dish.crumbs_near(lit) < served.crumbs_near(lit)
}

test "a cut at any angle leaves no vein across it" (degrees: u8) {
  angle = F64(degrees).to_radians()
  var dish = covered_dish(30.0)
  dish.cut(Segment { from: Point.polar(38.0, angle), to: Point.polar(-38.0, angle) })
  for vein, width in dish.mold.widths {
    if width == 0 { continue }
    (near, far) = (mesh.position(mesh.near_end(vein)), mesh.position(mesh.far_end(vein)))
    expect (near.turned(-angle).y > 0.0) == (far.turned(-angle).y > 0.0)
  }
}

fn Dish.food_in_east(self) -> Int {
  mesh.sites_around(Point {}, 40.0)
    .filter(site => mesh.position(site).x > 0.0)
    .sum(site => Int(@mold.reserves[site]))
}

test "a severed piece runs down hour by hour, however well the other is fed" {
  var dish = covered_dish(6.0)
  dish.cut(across_the_dish)
  for _ in 0..3 {
    dish.sprinkle(Segment { from: Point { x: -3.0 }, to: Point { x: -12.0 } })
    before = dish.food_in_east()
    dish.pass_hours(1)
    expect 0 < dish.food_in_east() < before
  }

  expect census.pieces(dish)[0].food > 10 * dish.food_in_east()
}

test "pieces that are kept fed join up again once the groove has healed" {
  var dish = covered_dish(6.0)
  dish.cut(across_the_dish)
  for _ in 0..2 {
    dish.sprinkle(Segment { from: Point { x: -8.0 }, to: Point { x: 8.0 } })
  }

  dish.pass_hours(35)
  expect census.pieces(dish).size == 2
  dish.pass_hours(6)
  expect census.pieces(dish).size == 1
}

test "a piece that's woken on a groove doesn't join the two sides" {
  var dish = covered_dish(12.0), tin = Tin()
  tin.dry(edit dish.mold, Point { x: 12.0 }, 1)
  dish.cut(across_the_dish)
  expect census.pieces(dish).size == 2
  tin.wake(0, edit dish.mold, dish.ground, Point {})
  expect census.pieces(dish).size == 2
}

test "a blob that's set on a groove lands on either side of it" {
  var dish = Dish(1)
  dish.cut(across_the_dish)
  dish.set_mold(Point {})
  expect census.pieces(dish).size == 2
}
