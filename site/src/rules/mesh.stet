// The mold grows on a mesh of triangles. Its corners are sites, which the mold can cover, and its
// edges are links, along which it can grow veins. No two links cross.
import ./dice { noise }
import ./geometry { Point, Segment }

pub const dish_radius = 36.0

// The sites are numbered row by row, over a rhombus that the round dish fits inside.
const middle = 43
const side = 2 * middle + 1
const row_height = 0.8660254

pub const site_count = side * side
pub const link_count = 3 * site_count

pub type Site = Int where 0 <= it < site_count
pub type Link = Int where 0 <= it < link_count

// Directions go clockwise from the east.
pub type Direction = Int where 0 <= it < 6

pub fn opposite(direction: Direction) -> Direction { (direction + 3) % 6 }

table stride(direction: Direction) -> Site {
  0    => 1
  1    => side
  2    => side - 1
  3    => site_count - 1
  4    => site_count - side
  else => site_count - side + 1
}

// The numbers wrap around at the rhombus's edges, which are well outside the dish.
pub fn neighbor(site: Site, direction: Direction) -> Site {
  next = site + stride(direction)
  if next < site_count { next } else { next - site_count }
}

// Each site owns the links in its first three directions, and its neighbors own the rest.
pub fn link(site: Site, direction: Direction) -> Link {
  if direction < 3 { site * 3 + direction } else { neighbor(site, direction) * 3 + direction - 3 }
}

pub fn near_end(of: Link) -> Site { of / 3 }

pub fn far_end(of: Link) -> Site { neighbor(of / 3, of % 3) }

pub proof fn link_joins_neighbors(site: Site, direction: Direction) {
  spec other = neighbor(site, direction)
  spec between = link(site, direction)
  claim neighbor(other, opposite(direction)) == site and other != site
  claim link(other, opposite(direction)) == between
  claim (near_end(between) == site and far_end(between) == other)
    or (near_end(between) == other and far_end(between) == site)
}

pub fn is_on_dish(site: Site) -> Bool {
  (column, row) = (site % side - middle, site / side - middle)
  F64(column * column + column * row + row * row) <= dish_radius * dish_radius
}

// Each site is nudged off the regular grid, so that the grid doesn't show in the lace.
pub fn position(site: Site) -> Point {
  (column, row) = (F64(site % side - middle), F64(site / side - middle))
  Point {
    x: column + row / 2.0 + (noise(2 * site) - 0.5) * 0.6,
    y: row * row_height + (noise(2 * site + 1) - 0.5) * 0.6,
  }
}

pub spec fn are_distinct(sites: [Site]) -> Bool {
  every later in 0..sites.size {
    every earlier in 0..later { sites[earlier] != sites[later] }
  }
}

// The sites of the dish that are within `reach` of a segment.
pub fn sites_along(segment: Segment, reach: F64) -> List<Site> {
  claim are_distinct(result)

  (from, to) = (segment.from, segment.to)
  var found = List<Site>()
  (top, bottom) = lines_around(from.y / row_height, to.y / row_height, reach / row_height)
  for row in top..=bottom {
    slant = F64(row - middle) / 2.0
    (left, right) = lines_around(from.x - slant, to.x - slant, reach)
    for column in left..=right {
      invariant are_distinct(found)
        and every earlier in found { earlier < row * side + min(column, side) }

      site = row * side + column
      if is_on_dish(site) and segment.distance_to(position(site)) <= reach { found.push(site) }
    }
  }

  found
}

pub fn sites_around(center: Point, reach: F64) -> List<Site> {
  sites_along(Segment.dot(center), reach)
}

// The first and last row or column that could be within `reach` of the span from a to b.
fn lines_around(a: F64, b: F64, reach: F64) -> (Int, Int) {
  first = F64(middle) + min(a, b) - reach - 1.0
  last = F64(middle) + max(a, b) + reach + 1.0
  (first.to_int_clamped(0, side - 1), last.to_int_clamped(0, side - 1))
}
