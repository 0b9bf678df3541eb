// Strands that meet end to end make a network, and the keeper's lace is the largest.
import ./mesh { Link, Site, link, link_count, neighbor, site_count }

// The widths of just the network that has the most strands. Of equals, it's the first to be found.
pub fn largest_network(widths: [u16]) -> List<u16> {
  require widths.size == link_count
  claim result.size == link_count
  claim every strand in 0..link_count { result[strand] == 0 or result[strand] == widths[strand] }

  var is_reached = List.filled(site_count, false), largest = List<Link>()
  for site in 0..site_count {
    if is_reached[site] { continue }
    strands = strands_joined_to(site, widths, edit is_reached)
    if strands.size > largest.size { largest = strands }
  }

  var network = List.filled(link_count, u16(0))
  for strand in largest { network[strand] = widths[strand] }
  network
}

fn strands_joined_to(start: Site, widths: [u16], edit is_reached: List<Bool>) -> List<Link> {
  var strands = List<Link>(), waiting: List<Site> = [start]
  is_reached[start] = true
  while waiting.pop() is some(site) {
    for direction in 0..6 {
      (strand, next) = (link(site, direction), neighbor(site, direction))
      if widths[strand] == 0 { continue }

      // A strand is seen from both its ends, and is listed by the one that owns it.
      if direction < 3 { strands.push(strand) }
      if not is_reached[next] {
        is_reached[next] = true
        waiting.push(next)
      }
    }
  }

  strands
}
