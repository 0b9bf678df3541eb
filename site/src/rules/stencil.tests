import ./dice { Dice }
import ./flour { Flour }
import ./patterns { Pattern }
import ./sieve

fn is_open_at(stencil: Stencil, x: F64, y: F64) -> Bool {
  openings = stencil.openings()
  mesh.sites_around(Point { x, y }, 1.5).any(site => openings[site])
}

fn one_cut(fold: Fold) -> Stencil {
  var cut = Cut(fold, Point { x: 5.0, y: -10.0 })
  cut.extend_to(Point { x: 5.0, y: -30.0 })
  Stencil { cuts: [cut] }
}

test "a cut goes through every layer of the fold" (fold: Fold) {
  stencil = one_cut(fold)
  expect is_open_at(stencil, 5.0, -20.0) and not is_open_at(stencil, 0.0, -25.0)
  expect is_open_at(stencil, -5.0, -20.0) == (fold != :flat)
  expect is_open_at(stencil, 5.0, 20.0) == (fold is :in_four | :in_six | :in_eight)
  expect is_open_at(stencil, 30.0, 4.5) == (fold is :in_four | :in_eight)
}

test "a knife that strays off the paper follows its edge" {
  var cut = Cut(:flat, Point {})
  cut.extend_to(Point { x: 0.1 })
  cut.extend_to(Point { x: 69.0 })
  expect cut.points == [Point {}, Point { x: 34.5 }]
}

test "a tour of the sieve puts flour in every slit, and nowhere else" (pattern: Pattern) {
  openings = pattern.stencil().openings()
  var flour = Flour(), dice = Dice { state: 1 }
  for place in sieve.tour() { sieve.shake(edit flour, place, openings, edit dice) }
  for site, heap in flour.heaps { expect (heap > 0) == openings[site] }
  expect (flour.served == 0) == (pattern == :blank)
}
