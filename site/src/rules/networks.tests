import ../helpers { pass_midnights, sift_all, silken_doily, strand_count }
import ./dish { Dish }
import ./eyelets { count_eyelets }
import ./geometry { Point }
import ./mesh { far_end, near_end }

fn share_an_end(a: Link, b: Link) -> Bool {
  [near_end(a), far_end(a)].any(end => end == near_end(b) or end == far_end(b))
}

// This is the slow, plain way. Each strand in turn merges all the networks that it touches.
fn all_networks(strands: [Link]) -> List<List<Link>> {
  var networks = List<List<Link>>()
  for strand in strands {
    var merged: List<Link> = [strand], apart = List<List<Link>>()
    for network in networks {
      is_touched = network.any(other => share_an_end(strand, other))
      if is_touched { merged.extend(network) } else { apart.push(network) }
    }

    networks = apart + [merged.sorted()]
  }

  networks
}

fn strands_in(widths: [u16]) -> List<Link> {
  var strands = List<Link>()
  for strand, width in widths {
    if width > 0 { strands.push(strand) }
  }

  strands
}

test "the lace is one whole network, and no other has more strands" (seed: u32, count: u8) {
  // The strands are scattered over a patch of nine sites by nine, so that many of them meet.
  var dice = Dish(seed).dice, widths = List.filled(link_count, u16(0))
  for _ in 0..count % 120 {
    site = site_count / 2 + Int(dice.below(9)) + 87 * Int(dice.below(9))
    widths[link(site, Int(dice.below(6)))] = u16(1 + dice.below(2000))
  }

  (lace, networks) = (largest_network(widths), all_networks(strands_in(widths)))
  strands = strands_in(lace)
  expect networks.has(strands) or (networks.is_empty() and strands.is_empty())
  expect networks.all(network => network.size <= strands.size)
  expect strands.all(strand => lace[strand] == widths[strand])
}

test "it goes by strands, and not by their width or the sites that they reach" {
  var widths = List.filled(link_count, u16(0))
  for site in 1000..1004 { widths[link(site, 0)] = 2000 }
  diamond = [link(3000, 0), link(3000, 1), link(3001, 1), link(3001, 2), link(3087, 0)]
  for strand in diamond { widths[strand] = 1 }
  expect strands_in(largest_network(widths)) == diamond

  // Now they're equal, and the higher one is taken.
  widths[link(1004, 0)] = 1
  expect strands_in(largest_network(widths)) == [3000, 3003, 3006, 3009, 3012]
}

fn eyelets_in_lace(dish: Dish) -> Int { count_eyelets(largest_network(dish.silk.widths)) }

test "an unfed doily's veins thin out, and its lace doesn't" {
  set_time_limit(120s)
  var dish = silken_doily()
  expect eyelets_in_lace(dish) == 128
  pass_midnights(edit dish, 3)
  expect count_eyelets(dish.mold.widths) == 78 and eyelets_in_lace(dish) == 128
}

test "a new pattern every two days builds heirloom lace" {
  set_time_limit(120s)
  var dish = Dish(3), in_lace = List<Int>(), in_veins = List<Int>()
  sift_all(edit dish, :doily)
  dish.set_mold(Point {})
  for midnight in 1..=6 {
    if midnight == 3 { sift_all(edit dish, :daisy) }
    if midnight == 5 { sift_all(edit dish, :snowflake) }
    pass_midnights(edit dish, 1)
    in_lace.push(eyelets_in_lace(dish))
    in_veins.push(count_eyelets(dish.mold.widths))
  }

  expect in_lace == [0, 128, 128, 219, 219, 275] and in_veins == [163, 128, 151, 107, 139, 126]
  expect strand_count(largest_network(dish.silk.widths)) == 4559
}
