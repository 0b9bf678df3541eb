// What the keeper is told about the mold: how many pieces it's in, and how long each could last.
import ./dish { Dish, pulses_per_hour }
import ./ground { Survey }
import ./mesh { Site, neighbor, site_count }

// `crumbs` are those under it that it can eat, which leaves out any in the lamp's light.
pub data Piece { sites: Int = 0, food: Int = 0, crumbs: Int = 0 }

// How long a piece would live at its present size, if it never ate again.
pub fn Piece.hours_in_reserve(self) -> Int { @food / @sites / pulses_per_hour }

// The separate pieces of mold, largest first.
pub fn pieces(dish: Dish) -> List<Piece> {
  survey = dish.ground.survey(dish.flour)
  var is_counted = List.filled(site_count, false), found = List<Piece>()
  for site in 0..site_count {
    if dish.mold.covers(site) and not is_counted[site] {
      found.push(measure(site, dish, survey, edit is_counted))
    }
  }

  found.sorted_by(piece => -piece.sites)
}

fn measure(start: Site, dish: Dish, survey: Survey, edit is_counted: List<Bool>) -> Piece {
  var piece = Piece {}, waiting: List<Site> = [start]
  is_counted[start] = true
  while waiting.pop() is some(site) {
    piece.sites += 1
    piece.food += dish.mold.reserves[site]
    piece.crumbs += survey.food[site]
    for direction in 0..6 {
      next = neighbor(site, direction)
      if dish.mold.has_vein(site, direction) and not is_counted[next] {
        is_counted[next] = true
        waiting.push(next)
      }
    }
  }

  piece
}

test "sites that touch are separate pieces unless a vein joins them" {
  var dish = Dish(1)
  for site in 100..105 {
    dish.mold.settle(site, if site < 102 { 100 } else { 600 })
  }

  dish.mold.resize_vein(mesh.link(101, 0), 0)
  for site in [100, 100, 105] { dish.flour.drop_crumb(site) }
  found = pieces(dish)
  expect found == [Piece { sites: 3, food: 1800 }, Piece { sites: 2, food: 200, crumbs: 2 }]
  expect found.map(piece => piece.hours_in_reserve()) == [30, 5]
}
