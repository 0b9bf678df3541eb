import ./flour { Flour }
import ./geometry { Point, Segment }
import ./ground { Groove }

const center: Site = site_count / 2

// Where a lone site in the middle of the dish first grows to.
fn first_bud(ground: Ground, flour: Flour, seed: u32) -> Direction {
  var mold = Mold(), dice = Dice { state: seed }
  mold.settle(center, 1000)
  survey = ground.survey(flour)
  loop {
    spread(edit mold, ground, survey, edit dice)
    for way in 0..6 {
      if mold.covers(neighbor(center, way)) { return way }
    }
  }
}

fn with_trail(way: Direction) -> Ground {
  var ground = Ground()
  ground.trails[mesh.link(neighbor(center, way), way)] = 1
  ground
}

fn with_crumbs(ways: [Direction]) -> Flour {
  var flour = Flour()
  for way in ways { flour.drop_crumb(neighbor(center, way)) }
  flour
}

test "between equal heaps, it takes the one on fresh ground" (worn: Direction, seed: u32) {
  fresh = mesh.opposite(worn)
  expect first_bud(with_trail(worn), with_crumbs([worn, fresh]), seed) == fresh
}

test "it takes an old trail to a larger heap" (worn: Direction, seed: u32) {
  expect first_bud(with_trail(worn), with_crumbs([worn, worn, mesh.opposite(worn)]), seed) == worn
}

test "it heads for a crumb on the far side of the dish" (seed: u32) {
  var flour = Flour()
  flour.drop_crumb(center - 30)
  expect neighbor(center, first_bud(Ground(), flour, seed)) == center - 1
}

test "under the lamp it grows outward, even away from food" (seed: u32) {
  var ground = Ground()
  ground.lamp = Point { x: 4.0 }
  way = first_bud(ground, with_crumbs([0]), seed)
  expect mesh.position(neighbor(center, way)).x < mesh.position(center).x
}

// Works outward from the crumbs, one whole ring at a time.
fn scent_by_rings(mold: Mold, survey: Survey) -> List<u32> {
  var scent = List.filled_by(site_count, site => {
    is_meal = survey.food[site] > 0 and survey.is_passable[site] and not mold.covers(site)
    if is_meal { 100 + survey.food[site] } else { u32(0) }
  })

  for steps in 1..100 {
    inner = scent
    for site in 0..site_count {
      if inner[site] > 0 or not survey.is_passable[site] or survey.glare[site] > 0 { continue }
      for way in 0..6 {
        next = neighbor(site, way)
        if inner[next] > 0 and not mold.covers(next) { scent[site] = u32(100 - steps) }
      }
    }
  }

  scent
}

test "scent fades with each step round the light, the grooves and the mold" (spots: [(i8, i8); 7]) {
  set_time_limit(120s)
  places = spots.map(((x, y)) => Point { x: F64(x) / 4.0, y: F64(y) / 4.0 })
  var mold = Mold(), flour = Flour(), ground = Ground()
  for place in places[..3] {
    for site in mesh.sites_around(place, 2.0) { flour.drop_crumb(site) }
  }

  for site in mesh.sites_around(places[3], 3.0) { mold.settle(site, 100) }
  ground.grooves.push(Groove { cut: Segment { from: places[4], to: places[5] } })

  // Drawn places crowd round the middle, where the lamp would hide all the crumbs.
  ground.lamp = places[6].plus(Point { x: 10.0 })
  survey = ground.survey(flour)
  expect smell(mold, survey) == scent_by_rings(mold, survey)
}
