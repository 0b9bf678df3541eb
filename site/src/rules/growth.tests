import ./flour { Flour }
import ./geometry { Point }

const center: Site = site_count / 2

// Where a lone site in the middle of the dish first grows to.
fn first_bud(ground: Ground, flour: Flour, seed: u32) -> Direction {
  var mold = Mold(), dice = Dice { state: seed }
  mold.settle(center, 1000)
  survey = ground.survey(flour)
  loop {
    spread(edit mold, ground, survey, edit dice)
    for way in 0..6 {
      if mold.covers(neighbor(center, way)) { return way }
    }
  }
}

fn with_trail(way: Direction) -> Ground {
  var ground = Ground()
  ground.trails[mesh.link(neighbor(center, way), way)] = 1
  ground
}

fn with_crumbs(ways: [Direction]) -> Flour {
  var flour = Flour()
  for way in ways { flour.drop_crumb(neighbor(center, way)) }
  flour
}

test "between equal heaps, it takes the one on fresh ground" (worn: Direction, seed: u32) {
  fresh = mesh.opposite(worn)
  expect first_bud(with_trail(worn), with_crumbs([worn, fresh]), seed) == fresh
}

test "it takes an old trail to a larger heap" (worn: Direction, seed: u32) {
  expect first_bud(with_trail(worn), with_crumbs([worn, worn, mesh.opposite(worn)]), seed) == worn
}

test "it heads for a crumb on the far side of the dish" (seed: u32) {
  var flour = Flour()
  flour.drop_crumb(center - 30)
  expect neighbor(center, first_bud(Ground(), flour, seed)) == center - 1
}

test "under the lamp it grows outward, even away from food" (seed: u32) {
  var ground = Ground()
  ground.lamp = Point { x: 4.0 }
  way = first_bud(ground, with_crumbs([0]), seed)
  expect mesh.position(neighbor(center, way)).x < mesh.position(center).x
}
