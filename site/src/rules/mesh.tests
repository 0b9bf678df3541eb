import ./ground { groove_reach }

const longest_link = 1.85

// So a link that crosses a stroke of the knife has an end in its groove.
expect longest_link < 2.0 * groove_reach

test "every site of the dish has six neighbors close by, so none wraps around" {
  for site in 0..site_count {
    if not is_on_dish(site) { continue }
    expect position(site).length() < dish_radius + 0.5
    for direction in 0..6 {
      expect 0.1 < position(site).distance_to(position(neighbor(site, direction))) < longest_link
    }
  }
}

test "the sites along a segment are those that a search of the whole dish finds" (
  ends: [i8; 4],
  size: u8,
) {
  segment = Segment {
    from: Point { x: F64(ends[0]) / 3.0, y: F64(ends[1]) / 3.0 },
    to: Point { x: F64(ends[2]) / 3.0, y: F64(ends[3]) / 3.0 },
  }

  reach = F64(size) / 16.0
  var expected = List<Site>()
  for site in 0..site_count {
    if is_on_dish(site) and segment.distance_to(position(site)) <= reach { expected.push(site) }
  }

  expect sites_along(segment, reach) == expected
}
