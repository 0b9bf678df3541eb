// A page of the album.
import json { Json }
import ./dish { Dish, pulses_per_day }
import ./eyelets { count_eyelets }
import ./mesh { link_count }

// A network of veins, without the many links that have none.
pub type Print { links: List<u16>, widths: List<u16> }
  where links.size == widths.size and links.all(link => link < link_count)

pub Print is Json

pub fn Print.new(all_widths: [u16]) -> Print {
  require all_widths.size == link_count
  claim result.all_widths() == all_widths

  var links = List<u16>(), widths = List<u16>()
  for link, width in all_widths {
    invariant links.size == widths.size
    invariant every index, kept in links { kept < link and widths[index] == all_widths[kept] }
    invariant every earlier in 0..link { all_widths[earlier] == 0 or links.has(u16(earlier)) }

    if width == 0 { continue }
    links.push(u16(link))
    widths.push(width)
  }

  Print { links, widths }
}

pub fn Print.all_widths(self) -> List<u16> {
  claim result.size == link_count
  claim every link in 0..link_count { result[link] == 0 or @links.has(u16(link)) }
  claim every link in @links {
    any index, other in @links { other == link and result[link] == @widths[index] }
  }

  var all = List.filled(link_count, u16(0))
  for index, link in @links { all[link] = @widths[index] }
  all
}

pub data Pressing {
  // This is the same if a day is pressed again, as when the page was closed before it had saved.
  key id: Text,
  day: Int,
  pressed_at: Moment,
  lace: Print,
  trails: Print,
  eyelets: Size,
  eaten: Int,
}

pub Pressing is Json

// At midnight, this is the day that has just ended.
pub fn Pressing.new(dish: Dish, now: Moment) -> Pressing {
  day = max(1, dish.pulses.ceil_div(pulses_per_day))
  Pressing {
    id: "{dish.seed}-{day}",
    day,
    pressed_at: now,
    lace: Print(dish.mold.widths),
    trails: Print(dish.ground.trail_widths()),
    eyelets: count_eyelets(dish.mold.widths),
    eaten: dish.flour.eaten,
  }
}

test "a page has the day's own veins, and the trails of thick ones that have gone" {
  var dish = Dish(7)
  for site in 100..104 { dish.mold.settle(site, 100) }
  dish.mold.resize_vein(mesh.link(100, 0), 600)
  dish.ground.mark_trails(dish.mold.widths)
  _ = dish.mold.lift(101)
  dish.pulses = 2 * pulses_per_day
  page = json.decode<Pressing>(json.encode(Pressing(dish, Moment.epoch())))
  expect page.id == "7-2" and page.day == 2
  expect page.lace.all_widths() == dish.mold.widths
  expect page.lace.links == [306] and page.trails.links == [300]
}
