// Lace is judged by its eyelets, which are the holes that its veins close right round.
import ./mesh { Link, Site, link, neighbor, site_count }

// A hole of fewer triangles than this is too small to see.
const smallest_eyelet = 6

pub table Grade | label: Str      | fewest_eyelets: Int {
  threads       | "Loose threads" | 0
  netting       | "Netting"       | 10
  lace          | "Lace"          | 50
  fine          | "Fine lace"     | 150
  heirloom      | "Heirloom lace" | 250
}

pub fn grade_for(eyelets: Size) -> Grade {
  Grade.all.last_where(grade => eyelets >= grade.fewest_eyelets) else panic("one grade needs none")
}

pub fn graded(eyelets: Size) -> Text {
  "{grade_for(eyelets).label}, {eyelets.with_noun("eyelet", "eyelets")}"
}

// Two of the mesh's triangles hang from each site, one to its lower right and one straight below.
data Triangle { site: Site, is_below: Bool }

fn Triangle.index(self) -> Int {
  2 * @site + (if @is_below { 1 } else { 0 })
}

// Its three sides, each with the site of the triangle that's across it.
fn Triangle.sides(self) -> [(Link, Site); 3] {
  if @is_below {
    corner = neighbor(@site, 2)
    [(link(@site, 1), @site), (link(@site, 2), neighbor(@site, 3)), (link(corner, 0), corner)]
  } else {
    corner = neighbor(@site, 0)
    [(link(@site, 1), @site), (link(@site, 0), neighbor(@site, 5)), (link(corner, 2), corner)]
  }
}

pub fn count_eyelets(widths: [u16]) -> Size {
  var is_seen = List.filled(2 * site_count, false), eyelets: Size = 0

  // The first triangle is off the dish, so this rules out all that's outside the lace.
  _ = flood(Triangle { site: 0, is_below: false }, widths, edit is_seen)
  for index in 0..2 * site_count {
    if is_seen[index] { continue }
    start = Triangle { site: index / 2, is_below: index % 2 == 1 }
    if flood(start, widths, edit is_seen) >= smallest_eyelet { eyelets += 1 }
  }

  eyelets
}

// Marks all the triangles that can be reached without crossing a vein, and returns how many.
fn flood(start: Triangle, widths: [u16], edit is_seen: List<Bool>) -> Int {
  var waiting: List<Triangle> = [start], size = 0
  is_seen[start.index()] = true
  while waiting.pop() is some(triangle) {
    size += 1
    for (side, site) in triangle.sides() {
      across = Triangle { site, is_below: not triangle.is_below }
      if widths[side] == 0 and not is_seen[across.index()] {
        is_seen[across.index()] = true
        waiting.push(across)
      }
    }
  }

  size
}
