// Strokes and shapes that all the pictures share. They're drawn in the dish's own units.
import browser
import math { tau }
import ../rules/geometry { Point }
import ./weave { Thread }

pub type Pen = CanvasRenderingContext2D

// A picture reaches this far from the center of the dish, which leaves room for its glass rim.
pub const picture_radius = 40.0

// Wipes a square canvas, and gives a pen for which its edges are `radius` from the origin.
pub fn fresh_pen(canvas: HTMLCanvasElement, radius: F64 = picture_radius) -> Pen? {
  pen = try canvas.get_context("2d")
  half = F64(canvas.width) / 2.0
  pen.set_transform(half / radius, 0, 0, half / radius, half, half)
  pen.clear_rect(-radius, -radius, 2.0 * radius, 2.0 * radius)
  pen.line_cap = :round
  pen.line_join = :round
  pen
}

pub fn add_circle(pen: Pen, center: Point, radius: F64) {
  pen.move_to(center.x + radius, center.y)
  pen.arc(center.x, center.y, radius, 0, tau)
}

pub fn fill_circle(pen: Pen, center: Point, radius: F64) {
  pen.begin_path()
  add_circle(pen, center, radius)
  pen.fill()
}

pub fn stroke_ring(pen: Pen, radius: F64, width: F64) {
  pen.line_width = width
  pen.begin_path()
  add_circle(pen, Point {}, radius)
  pen.stroke()
}

pub fn stroke_line(pen: Pen, points: [Point]) {
  start = points.first() else return
  pen.begin_path()

  // A line with no length isn't drawn, and a single prick of a knife has to be.
  pen.move_to(start.x + 0.01, start.y)
  for point in points { pen.line_to(point.x, point.y) }
  pen.stroke()
}

pub fn radial_fade(pen: Pen, center: Point, radius: F64, stops: [(F64, Str)]) -> CanvasGradient {
  fade = pen.create_radial_gradient(center.x, center.y, 0, center.x, center.y, radius)
  for (share, color) in stops { fade.add_color_stop(share, color) }
  fade
}

// Threads of nearly the same thickness, as one path. A stroke for each thread would be too slow.
pub data Bundle { thickness: F64, path: Path2D }

const gauges = 56

pub fn bundled(threads: [Thread], thickness_of: fn(Thread) -> F64) -> List<Bundle> {
  var bundles = Map<Int, Bundle>()
  for thread in threads {
    gauge = (thickness_of(thread).sqrt() * F64(gauges)).round().to_int_clamped(1, 2 * gauges)
    if not bundles.has(gauge) {
      bundles[gauge] = Bundle { thickness: (F64(gauge) / F64(gauges)).powi(2), path: Path2D() }
    }

    path = bundles[gauge].path
    path.move_to(thread.from.x, thread.from.y)
    path.quadratic_curve_to(thread.bend.x, thread.bend.y, thread.to.x, thread.to.y)
  }

  bundles.values().sorted_by(bundle => bundle.thickness)
}

// How thick a vein of this width is drawn.
pub fn thickness(width: F64) -> F64 { 0.05 + width / 1900.0 }
