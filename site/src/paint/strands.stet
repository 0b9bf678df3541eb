// Paints silk.
import browser
import ./pen { Pen, bundled, thickness }
import ./slime { paint_tubes }
import ./weave { Weave }

// Each strand is drawn a little wide, so that it shows along the edges of a vein that lies on it.
pub fn paint(pen: Pen, widths: [u16]) {
  threads = Weave(widths).threads()
  paint_tubes(pen, bundled(threads, thread => thickness(thread.width) + 0.08), "#e4ddcb", "#fffdf4")
}
