// Veins thicken with the flow that they carry, and idle ones are abandoned.
import ./ground { Survey }
import ./mesh { Link, far_end, link, link_count, near_end }
import ./mold { Mold }
import ./regions { Region }
import ./routes { Routes, Step }

pub const widest = 2000

// A site is part of the advancing fan for this many pulses, and isn't given up meanwhile.
pub const youth = 24

const thinnest_idle = 30
const thinnest_dead_end = 200

// The mold stops shrinking once its sites are this full, so that it never packs into one speck.
const packed_reserve = 1500

// The width that a vein would settle at, if it always carried this flow.
fn width_for(flow: u32) -> u16 {
  claim (result == 0) == (flow == 0)

  u16((14.0 * F64(flow).sqrt()).to_int_clamped(0, widest))
}

pub proof fn more_flow_never_calls_for_less(less: u32, more: u32) {
  require less <= more
  claim width_for(less) <= width_for(more)

  prove 14.0 * F64(less).sqrt() <= 14.0 * F64(more).sqrt()
}

// A vein thickens faster than it thins, so an occasional surge is enough to keep it open.
fn next_width(width: u16, needed: u16) -> u16 {
  claim if needed > width { width < result <= needed }
  claim if needed < width { needed <= result < width }
  claim if needed == width { result == width }

  if needed >= width { return width + (needed - width).ceil_div(8) }
  if needed == 0 and width < thinnest_idle { return 0 }
  width - (width - needed).ceil_div(48)
}

pub proof fn the_busier_vein_is_never_thinner(width: u16, less: u16, more: u16) {
  require less <= more
  claim next_width(width, less) <= next_width(width, more)
}

pub fn adapt(edit mold: Mold, flows: [u32], survey: Survey) {
  require flows.size == link_count

  // In the shade, each vein changes according to its own flow.
  claim every vein in 0..link_count {
    if old mold.widths[vein] > 0 and not is_lit(vein, survey) {
      mold.widths[vein] == next_width(old mold.widths[vein], width_for(flows[vein]))
    }
  }

  // The lamp can only make it thinner than that.
  claim every vein in 0..link_count {
    mold.widths[vein] <= next_width(old mold.widths[vein], width_for(flows[vein]))
  }

  claim mold.reserves == old mold.reserves
  claim every vein in 0..link_count { old mold.widths[vein] > 0 or mold.widths[vein] == 0 }

  for vein in 0..link_count {
    width = mold.widths[vein]
    if width == 0 { continue }
    shrunk = if is_lit(vein, survey) { width - width / 16 } else { width }
    mold.resize_vein(vein, next_width(shrunk, width_for(flows[vein])))
  }
}

fn is_lit(vein: Link, survey: Survey) -> Bool {
  survey.glare[near_end(vein)] > 0 or survey.glare[far_end(vein)] > 0
}

// Draws back the branches that lead to nothing, starting from their tips.
pub fn retreat(edit mold: Mold, pieces: [Routes], survey: Survey) {
  claim every vein in 0..link_count { mold.widths[vein] <= old mold.widths[vein] }
  claim mold.lies_within(old mold) and mold.keeps_veins_of(old mold)
  claim if old mold.is_alive() { mold.is_alive() }
  claim every region: Region {
    if old mold.is_cut_off(region) { mold.food_in(region) == old mold.food_in(region) }
  }

  // A thick vein is never given up.
  claim every vein in 0..link_count {
    if old mold.widths[vein] >= thinnest_dead_end { mold.widths[vein] == old mold.widths[vein] }
  }

  for piece in pieces {
    for step in reverse piece.steps {
      if is_dead_end(step, mold, survey) { mold.withdraw(step.site, step.inward) }
    }
  }
}

fn is_dead_end(step: Step, mold: Mold, survey: Survey) -> Bool {
  survey.food[step.site] == 0
    and mold.ages[step.site] > youth
    and mold.reserves[step.site] < packed_reserve
    and mold.widths[link(step.site, step.inward)] < thinnest_dead_end
    and mold.veins_at(step.site) == 1
}
