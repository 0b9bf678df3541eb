// Paints what lies under the mold: the glass, the agar, old trails and flour.
import browser
import math { tau }
import ../rules/dice { noise }
import ../rules/dish { Dish }
import ../rules/geometry { Point }
import ../rules/ground { Groove, hours_to_heal, lamp_radius }
import ../rules/mesh { Site }
import ./pen {
  Pen, add_circle, bundled, fill_circle, radial_fade, stroke_line, stroke_ring, thickness,
}
import ./weave { Weave }

const agar_radius = 38.0

pub fn paint(pen: Pen, dish: Dish) {
  paint_glass(pen)
  paint_trails(pen, dish.ground.trail_widths(), [66.0, 86.0, 76.0])
  pen.save()
  pen.begin_path()
  add_circle(pen, Point {}, agar_radius)
  pen.clip()
  paint_grooves(pen, dish.ground.grooves)
  if dish.ground.lamp is some(lamp) { paint_lamplight(pen, lamp) }
  pen.restore()
  paint_flour(pen, dish.flour.heaps)
}

// A groove narrows as it heals.
fn paint_grooves(pen: Pen, grooves: [Groove]) {
  for (color, margin) in [("#44584f", 0.22), ("#070b0a", 0.0)] {
    pen.stroke_style = color
    for groove in grooves {
      pen.line_width = 0.2 + margin + 0.9 * F64(groove.hours_left) / F64(hours_to_heal)
      stroke_line(pen, [groove.cut.from, groove.cut.to])
    }
  }
}

fn paint_lamplight(pen: Pen, lamp: Point) {
  halo = lamp_radius * 1.6
  pen.fill_style = radial_fade(pen, lamp, halo, [
    (0.0, "rgb(190 220 255 / 0.6)"),
    (0.45, "rgb(160 200 255 / 0.5)"),
    (0.68, "rgb(120 160 255 / 0.14)"),
    (1.0, "rgb(120 160 255 / 0)"),
  ])
  fill_circle(pen, lamp, halo)
}

fn paint_glass(pen: Pen) {
  pen.fill_style = "#0b100f"
  fill_circle(pen, Point {}, 39.6)
  pen.fill_style = radial_fade(pen, Point { x: -8.0, y: -10.0 }, 50.0, [
    (0.0, "#22352f"), (0.65, "#172521"), (1.0, "#0d1614"),
  ])
  fill_circle(pen, Point {}, agar_radius)

  gleam = pen.create_linear_gradient(-28, -28, 28, 28)
  for (share, opacity) in [(0.0, 0.75), (0.25, 0.2), (0.6, 0.1), (1.0, 0.45)] {
    gleam.add_color_stop(share, "rgb(215 240 232 / {opacity})")
  }

  pen.stroke_style = gleam
  stroke_ring(pen, 39.6, 0.22)
  stroke_ring(pen, agar_radius + 0.2, 0.1)
  pen.global_alpha = 0.22
  stroke_ring(pen, 38.9, 1.3)
  pen.global_alpha = 1
}

// `tint` is the red, green and blue of the strongest trail. Trails lighten what's under them, since
// translucent ones would be blotchy where they overlap.
pub fn paint_trails(pen: Pen, widths: [u16], tint: [F64]) {
  pen.global_composite_operation = :lighten
  for bundle in bundled(Weave(widths).threads(), thread => thickness(thread.width)) {
    strength = min(1.0, 0.55 + bundle.thickness * 1.7)
    pen.stroke_style = "rgb({tint.map(part => "{part * strength}").join(" ")})"
    pen.line_width = bundle.thickness * 1.4
    pen.stroke(bundle.path)
  }

  pen.global_composite_operation = :source_over
}

// Every crumb is drawn, and stays in its place until it's eaten.
fn paint_flour(pen: Pen, heaps: [u32]) {
  pen.fill_style = "#efe4cb"
  for site, heap in heaps {
    for crumb in 0..Int(heap) {
      (at, size) = crumb_place_and_size(site, crumb)
      pen.fill_rect(at.x - size / 2.0, at.y - size / 2.0, size, size)
    }
  }
}

pub fn crumb_place_and_size(site: Site, crumb: Int) -> (Point, F64) {
  key = 100_000 + 3 * (site * 16 + crumb)
  at = mesh.position(site).plus(Point.polar(0.68 * noise(key).sqrt(), tau * noise(key + 1)))
  (at, 0.1 + 0.16 * noise(key + 2).powi(2))
}
