import ../helpers { doily_parts, outermost, ringed_dish }
import ../rules/mesh { link_count }
import ../rules/veins { widest }
import ./weave { Weave }

fn framing_of(widths: [u16]) -> Framing {
  Framing.around(Weave(widths).threads()) else panic("it has strands")
}

// How far the lace reaches from the middle of its picture: left, right, up and down.
fn reaches(widths: [u16]) -> List<F64> {
  framing = framing_of(widths)
  outermost(widths).map(tip => {
    at = tip.place.minus(framing.center)
    (at.x * tip.way.x + at.y * tip.way.y + tip.breadth / 2.0) * framing.scale
  })
}

// The inner edge of the border is at 37.95.
fn expect_centered_and_clear(widths: [u16]) {
  [left, right, up, down] = reaches(widths) else panic("there are four sides")
  expect (left - right).abs() < 0.1 and (up - down).abs() < 0.1 and max(left, up) < 37.5
  scale = framing_of(widths).scale
  expect 1.0 <= scale <= 2.0 and (scale == 2.0 or max(left, up) > 36.0)
}

test "both parts of a cut doily are centered, and enlarged toward the border" {
  set_time_limit(120s)
  for part in doily_parts() {
    expect_centered_and_clear(part)
    expect framing_of(part).scale > 1.0
  }
}

expect framing_of(ringed_dish(10).silk.widths).scale == 2.0
expect Framing.around([]) is none

fn patch(at: Point, radius: F64, width: u16) -> List<u16> {
  var widths = List.filled(link_count, u16(0))
  for site in mesh.sites_around(at, radius) {
    for way in 0..6 {
      if mesh.is_on_dish(mesh.neighbor(site, way)) { widths[mesh.link(site, way)] = width }
    }
  }

  widths
}

test "the widest silk on every link stays clear of the border" {
  expect_centered_and_clear(patch(Point {}, 40.0, widest))
}

test "lace of any size, from anywhere on the dish, is centered and clear of the border" (
  x: i8,
  y: i8,
  size: u8,
  width: u8,
) {
  set_time_limit(180s)
  at = Point { x: F64(x), y: F64(y) }.within(35.0)
  expect_centered_and_clear(patch(at, 1.5 + F64(size % 32), 1 + 7 * u16(width)))
}
