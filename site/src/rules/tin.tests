const middle: Site = mesh.site_count / 2

test "a piece leaves with its own food, and wakes elsewhere with all of it" {
  var tin = Tin(), mold = Mold()
  for site in middle..middle + 3 { mold.settle(site, 101) }
  mold.settle(middle + 8, 500)
  tin.dry(edit mold, Point {}, 4)
  expect tin.keepsakes.map(keepsake => (keepsake.day, keepsake.food)) == [(4, 303)]
  expect not mold.covers(middle) and mold.reserves[middle + 8] == 500
  tin.wake(0, edit mold, Ground(), Point { y: 20.0 })
  expect mesh.sites_around(Point { y: 20.0 }, 2.0).sum(site => Int(mold.reserves[site])) == 303
  expect tin.keepsakes.is_empty()
}

test "bare agar can't be dried, and a full tin takes no more" {
  var tin = Tin(), mold = Mold()
  expect tin.dry(edit mold, Point {}, 1) fails Refusal.no_mold_there
  for _ in 0..6 {
    mold.settle(middle, 9)
    tin.dry(edit mold, Point {}, 1)
  }

  mold.settle(middle, 9)
  expect tin.dry(edit mold, Point {}, 1) fails Refusal.tin_is_full
  expect tin.wake(0, edit mold, Ground(), Point { x: 50.0 }) fails Refusal.off_the_dish
}

test "whichever piece is chosen wakes, even one with less food than it has room" {
  foods: List<u32> = [700, 1, 90]
  chosen = each(0..3)
  var tin = Tin(), mold = Mold()
  for day, food in foods {
    mold.settle(middle, food)
    tin.dry(edit mold, Point {}, day)
  }

  others = tin.keepsakes.filter(keepsake => keepsake.day != chosen)
  tin.wake(chosen, edit mold, Ground(), Point {})
  expect mold.reserves.sum(reserve => Int(reserve)) == foods[chosen]
  expect tin.keepsakes == others
}
