// A page of the album.
import json { Json }
import ./dish { Dish, pulses_per_day }
import ./eyelets { count_eyelets }
import ./mesh
import ./print { Print }

pub data Pressing {
  // This is the same if a day is pressed again, as when the page was closed before it had saved.
  key id: Text,
  day: Int,
  pressed_at: Moment,
  lace: Print,
  trails: Print,
  eyelets: Size,
  eaten: Int,
}

pub Pressing is Json

// At midnight, this is the day that has just ended.
pub fn Pressing.new(dish: Dish, now: Moment) -> Pressing {
  day = max(1, dish.pulses.ceil_div(pulses_per_day))
  Pressing {
    id: "{dish.seed}-{day}",
    day,
    pressed_at: now,
    lace: Print(dish.mold.widths),
    trails: Print(dish.ground.trail_widths()),
    eyelets: count_eyelets(dish.mold.widths),
    eaten: dish.flour.eaten,
  }
}

test "a page has the day's own veins, and the trails of thick ones that have gone" {
  var dish = Dish(7)
  for site in 100..104 { dish.mold.settle(site, 100) }
  dish.mold.resize_vein(mesh.link(100, 0), 600)
  dish.ground.mark_trails(dish.mold.widths)
  _ = dish.mold.lift(101)
  dish.pulses = 2 * pulses_per_day
  page = json.decode<Pressing>(json.encode(Pressing(dish, Moment.epoch())))
  expect page.id == "7-2" and page.day == 2
  expect page.lace.all_widths() == dish.mold.widths
  expect page.lace.links == [306] and page.trails.links == [300]
}
