import ./mesh { Direction, link_count }

// The veins that are laid by walking these ways from the middle of the dish.
fn walked(ways: [Direction]) -> List<u16> {
  var widths = List.filled(link_count, u16(0)), site: Site = site_count / 2
  for way in ways {
    widths[link(site, way)] = 50
    site = neighbor(site, way)
  }

  widths
}

test "a loop is an eyelet only if it's closed, and large enough to see" {
  expect count_eyelets(walked([])) == 0
  expect count_eyelets(walked([0, 1, 2, 3, 4, 5])) == 1
  expect count_eyelets(walked([0, 1, 2, 3, 4])) == 0
  expect count_eyelets(walked([0, 1, 3, 4])) == 0
}

test "a bar across an eyelet makes two, and a stub doesn't" {
  ring: List<Direction> = [0, 0, 1, 1, 2, 2, 3, 3, 4, 4, 5, 5]
  expect count_eyelets(walked(ring + [1, 1, 1, 1])) == 2
  expect count_eyelets(walked(ring + [1, 1, 1])) == 1
}

expect [0, 9, 10, 50, 900].map(count => grade_for(count).label)
  == ["Loose threads", "Loose threads", "Netting", "Lace", "Heirloom lace"]
