// The silk that lasting veins leave on the dish. The mold can't sense it, and it never fades.
import json { Json }
import ./mesh { Site, far_end, link, link_count, near_end }

pub type Silk {
  // A link has a strand if its width isn't zero.
  pub readonly widths: List<u16>,
  // The veins' widths at the last midnight that counts.
  pub readonly last_veins: List<u16>,
} where widths.size == link_count and last_veins.size == link_count

pub Silk is Json

pub fn Silk.new() -> Silk {
  claim every strand in 0..link_count {
    result.widths[strand] == 0 and result.last_veins[strand] == 0
  }

  Silk { widths: List.filled(link_count, u16(0)), last_veins: List.filled(link_count, u16(0)) }
}

// Each vein that was also there at the last midnight has left a strand as wide as itself, unless a
// wider one was there. The rest of the silk is as it was, and these veins are the ones to remember.
pub spec fn Silk.is_a_midnight_after(self, before: Silk, veins: [u16]) -> Bool {
  every strand in 0..link_count {
    has_lasted = before.last_veins[strand] > 0 and veins[strand] > 0
    @last_veins[strand] == veins[strand]
      and @widths[strand] == max(before.widths[strand], if has_lasted { veins[strand] } else { 0 })
  }
}

pub fn Silk.pass_midnight(edit self, veins: [u16]) {
  require veins.size == link_count
  claim @is_a_midnight_after(old self, veins)

  for vein, width in veins {
    if @last_veins[vein] > 0 { @widths[vein] = max(@widths[vein], width) }
  }

  @last_veins = veins
}

// Removes each strand that has an end at one of these sites.
pub fn Silk.trim(edit self, sites: [Site]) {
  claim @last_veins == old @last_veins
  claim every strand in 0..link_count {
    is_cut = sites.has(near_end(strand)) or sites.has(far_end(strand))
    @widths[strand] == if is_cut { 0 } else { old @widths[strand] }
  }

  for site in sites {
    for direction in 0..6 { @widths[link(site, direction)] = 0 }
  }
}

// Removes the strands of a network. Every vein starts over, or the lace would be back by midnight.
pub fn Silk.lift(edit self, network: [u16]) {
  require network.size == link_count
  claim every strand in 0..link_count {
    @last_veins[strand] == 0
      and @widths[strand] == if network[strand] > 0 { 0 } else { old @widths[strand] }
  }

  for strand, width in network {
    if width > 0 { @widths[strand] = 0 }
  }

  @last_veins.fill(0)
}
