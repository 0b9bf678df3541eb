// Paints silk.
import browser
import ./pen { Pen, bundled, thickness }
import ./slime { paint_tubes }
import ./weave { Thread, Weave }

pub fn paint(pen: Pen, widths: [u16]) { paint_threads(pen, Weave(widths).threads()) }

pub fn paint_threads(pen: Pen, threads: [Thread]) {
  paint_tubes(pen, bundled(threads, breadth), "#e4ddcb", "#fffdf4")
}

// Each strand is drawn a little wide, so that it shows along the edges of a vein that lies on it.
pub fn breadth(thread: Thread) -> F64 { thickness(thread.width) + 0.08 }
