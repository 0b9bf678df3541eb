// Paints the paper stencil. Its slits are real holes in the canvas, through which the dish shows.
import browser
import math { pi, tau }
import ../rules/dice { noise }
import ../rules/geometry { Point }
import ../rules/sieve { sieve_radius }
import ../rules/stencil { Cut, Fold, slit_reach }
import ./pen { Pen, add_circle, radial_fade, stroke_line }

const paper_radius = 37.6
const scallops = 72

pub fn paint(pen: Pen, cuts: [Cut], fold: Fold, dustings: [Point]) {
  pen.fill_style =
    radial_fade(pen, Point { x: -10.0, y: -14.0 }, 60.0, [(0.0, "#f7eedb"), (1.0, "#dccba6")])
  pen.begin_path()
  add_circle(pen, Point {}, paper_radius)
  add_border(pen, paper_radius, 1.66)
  pen.fill()

  pen.global_composite_operation = :source_atop
  paint_fibers(pen)
  paint_creases(pen, fold)
  paint_dust(pen, dustings)

  pen.global_composite_operation = :destination_out
  pen.fill_style = "black"
  pen.begin_path()
  add_border(pen, paper_radius + 0.2, 0.5)
  pen.fill()
  stroke_cuts(pen, cuts, "black", 2.0 * slit_reach)
  pen.global_composite_operation = :source_over
}

fn add_border(pen: Pen, distance: F64, radius: F64) {
  for index in 0..scallops {
    add_circle(pen, Point.polar(distance, tau * F64(index) / F64(scallops)), radius)
  }
}

fn paint_fibers(pen: Pen) {
  pen.stroke_style = "rgb(140 110 60 / 0.12)"
  pen.line_width = 0.06
  pen.begin_path()
  for key in 0..2700 by 3 {
    from = Point.polar(40.0 * noise(key).sqrt(), tau * noise(key + 1))
    to = from.plus(Point.polar(0.8, tau * noise(key + 2)))
    pen.move_to(from.x, from.y)
    pen.line_to(to.x, to.y)
  }

  pen.stroke()
}

// Every other wedge is shaded, as on paper that has been folded and opened out.
fn paint_creases(pen: Pen, fold: Fold) {
  pen.fill_style = "rgb(110 80 30 / 0.09)"
  for crease in 0..fold.creases {
    start = tau * F64(crease) / F64(fold.creases) - pi / 2.0
    pen.begin_path()
    pen.move_to(0, 0)
    pen.arc(0, 0, 40, start, start + pi / F64(fold.creases))
    pen.fill()
  }
}

fn paint_dust(pen: Pen, dustings: [Point]) {
  pen.fill_style = "rgb(178 143 84 / 0.6)"
  for index, center in dustings {
    for key in 60 * index..60 * (index + 1) by 2 {
      at = center.plus(Point.polar(sieve_radius * noise(key).sqrt(), tau * noise(key + 1)))
      pen.fill_rect(at.x, at.y, 0.2, 0.2)
    }
  }
}

pub fn stroke_cuts(pen: Pen, cuts: [Cut], color: Str, width: F64) {
  pen.stroke_style = color
  pen.line_width = width
  for line in cuts.flat_map(cut => cut.unfolded()) { stroke_line(pen, line) }
}
