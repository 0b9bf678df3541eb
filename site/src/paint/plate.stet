// Paints the things that are kept: album pages, finished lace and dried pieces.
import browser
import ../rules/geometry { Point }
import ../rules/pressing { Pressing }
import ../rules/tin { Keepsake, filter_radius }
import ./agar { paint_trails }
import ./framing { Framing }
import ./pen { Pen, bundled, fill_circle, picture_radius, radial_fade, stroke_ring, thickness }
import ./slime { paint_tubes }
import ./strands
import ./weave { Weave }

// An album page's lace is mounted on blue paper, as in a lacemaker's sample book.
pub fn paint_page(pen: Pen, page: Pressing) {
  pen.fill_style = radial_fade(pen, Point {}, 58.0, [(0.0, "#24406e"), (1.0, "#14264a")])
  pen.fill_rect(-picture_radius, -picture_radius, 2.0 * picture_radius, 2.0 * picture_radius)
  pen.stroke_style = "rgb(190 210 245 / 0.25)"
  stroke_ring(pen, 38.0, 0.12)
  paint_trails(pen, page.trails.all_widths(), [68.0, 98.0, 150.0])
  threads = Weave(page.lace.all_widths()).threads()
  paint_tubes(pen, bundled(threads, thread => thickness(thread.width) + 0.07), "#efd27c", "#fff3c8")
}

// Finished lace is mounted by itself on claret velvet, inside a gilt border.
pub fn paint_lace(pen: Pen, widths: [u16]) {
  pen.fill_style = radial_fade(pen, Point { x: -6.0, y: -10.0 }, 62.0, [
    (0.0, "#6b1630"), (0.6, "#450c1f"), (1.0, "#240510"),
  ])
  pen.fill_rect(-picture_radius, -picture_radius, 2.0 * picture_radius, 2.0 * picture_radius)
  pen.stroke_style = "#c9a24e"
  for (reach, width) in [(38.8, 0.3), (38.0, 0.1)] {
    pen.line_width = width
    pen.stroke_rect(-reach, -reach, 2.0 * reach, 2.0 * reach)
  }

  threads = Weave(widths).threads()
  framing = Framing.around(threads) else return
  pen.scale(framing.scale, framing.scale)
  pen.translate(-framing.center.x, -framing.center.y)
  strands.paint_threads(pen, threads)
}

// A dried piece is an orange crust on its round of filter paper.
pub fn paint_keepsake(pen: Pen, keepsake: Keepsake) {
  pen.fill_style = radial_fade(pen, Point {}, filter_radius, [(0.0, "#f0d78f"), (1.0, "#f3ead6")])
  fill_circle(pen, Point {}, filter_radius)
  pen.translate(-keepsake.center.x, -keepsake.center.y)
  threads = Weave(keepsake.veins.all_widths()).threads()
  paint_tubes(pen, bundled(threads, thread => thickness(thread.width) + 0.1), "#a85f10", "#d98f1f")
}
