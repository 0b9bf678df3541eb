test "a trail fades by the hour, until the ground is fresh again" {
  var ground = Ground(), widths = List.filled(link_count, u16(0))
  widths[link(100, 0)] = 90
  ground.mark_trails(widths)
  for _ in 0..30 { ground.pass_hour() }
  expect not ground.is_fresh(100) and not ground.is_fresh(101) and ground.is_fresh(102)
  ground.pass_hour()
  expect ground.is_fresh(100) and ground.is_fresh(101)
}

test "crumbs under the lamp don't count as food" {
  center = mesh.sites_around(Point {}, 0.5)[0]
  var flour = Flour(), ground = Ground()
  flour.drop_crumb(center)
  ground.lamp = Point { x: 10.0 }
  expect ground.survey(flour).food[center] == 1
  ground.lamp = Point { x: 8.0 }
  expect ground.survey(flour).food[center] == 0
}

test "a groove can't be crossed for 36 hours" {
  center = mesh.sites_around(Point {}, 0.5)[0]
  var ground = Ground()
  ground.grooves.push(Groove { cut: Segment.dot(Point {}) })
  for _ in 0..35 { ground.pass_hour() }
  expect not ground.survey(Flour()).is_passable[center]
  ground.pass_hour()
  expect ground.survey(Flour()).is_passable[center]
}
