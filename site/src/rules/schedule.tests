import ../helpers { weak_mold }
import ./geometry { Point, Segment }
import ./mesh
import ./mood { mood_of }

// Lets a day pass, or less if time stops.
fn Schedule.pass_day(self, edit dish: Dish) {
  for _ in 0..pulses_per_day {
    mood = mood_of(dish)
    if not @advance(edit dish, mood) { return }
  }
}

test "a weak mold eats a pinch that's put right on it, and lives" {
  set_time_limit(300s)
  var dish = weak_mold(u32(each(1..13))), schedule = Schedule()
  site = dish.mold.reserves.find_where(reserve => reserve > 0) else panic("it should be alive")
  dish.sprinkle(Segment.dot(mesh.position(site)))
  schedule.rouse_for_meal(dish)
  schedule.pass_day(edit dish)
  expect dish.mold.is_alive() and dish.flour.eaten > 0
}

test "a mold of any size stops just short of starving, and crumbs on it give it hours more" (
  seed: u32,
  radius: u8,
  food: u8,
) {
  set_time_limit(300s)
  var dish = Dish(seed), schedule = Schedule()
  body = mesh.sites_around(Point {}, F64(1 + radius % 12))
  for site in body {
    dish.mold.settle(site, 1 + dish.dice.below(1 + u32(food % 20)))
  }

  dish.sprinkle(Segment.dot(Point { x: 33.0 }))
  while schedule.rest(dish, mood_of(dish)) != :too_weak {
    schedule.rouse_for_meal(dish)
    schedule.pass_day(edit dish)
    expect dish.mold.is_alive() and dish.day() == 1
  }

  var unfed = copy dish
  unfed.pulse()
  expect not unfed.mold.is_alive()

  for site in body {
    if dish.mold.covers(site) { dish.sprinkle(Segment.dot(mesh.position(site))) }
  }

  schedule.rouse_for_meal(dish)
  for _ in 0..2 * pulses_per_hour {
    mood = mood_of(dish)
    expect schedule.advance(edit dish, mood)
    expect dish.flour.eaten > 0 and dish.mold.is_alive()
  }
}
