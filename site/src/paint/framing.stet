// Where a piece of lace goes in its picture. This goes by its threads as they're drawn, since those
// are pulled well away from the mesh's sites.
import ../rules/geometry { Point }
import ./strands
import ./weave { Thread }

// Lace is enlarged until it reaches this far from the middle, which is just inside the border.
const room = 36.5
const greatest_scale = 2.0

// `center` is the place on the dish that goes in the middle of the picture.
pub data Framing { center: Point, scale: F64 }

// There's none if there are no threads.
pub fn Framing.around(threads: [Thread]) -> Framing? {
  first = try threads.first()
  var low = first.from, high = first.from
  for thread in threads {
    margin = strands.breadth(thread) / 2.0
    for share in [0.0, 0.25, 0.5, 0.75, 1.0] {
      at = thread.point_at(share)
      low = Point { x: min(low.x, at.x - margin), y: min(low.y, at.y - margin) }
      high = Point { x: max(high.x, at.x + margin), y: max(high.y, at.y + margin) }
    }
  }

  // Lace that fills the dish already fits, so nothing is ever shrunk.
  reach = max(high.x - low.x, high.y - low.y) / 2.0
  Framing { center: low.toward(high, 0.5), scale: (room / reach).clamp(1.0, greatest_scale) }
}
