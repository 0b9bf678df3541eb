// The silk that lasting veins leave on the dish. The mold can't sense it, and it never fades.
import json { Json }
import ./mesh { Site, far_end, link, link_count, near_end }

pub type Silk {
  // A link has a strand if its width isn't zero.
  pub readonly widths: List<u16>,
  // The veins' widths at the last midnight that counts.
  pub readonly last_veins: List<u16>,
} where widths.size == link_count and last_veins.size == link_count

pub Silk is Json

pub fn Silk.new() -> Silk {
  Silk { widths: List.filled(link_count, u16(0)), last_veins: List.filled(link_count, u16(0)) }
}

pub fn Silk.pass_midnight(edit self, veins: [u16]) {
  require veins.size == link_count

  for vein, width in veins {
    if @last_veins[vein] > 0 { @widths[vein] = max(@widths[vein], width) }
  }

  @last_veins = veins
}

// Removes each strand that has an end at one of these sites.
pub fn Silk.trim(edit self, sites: [Site]) {
  for site in sites {
    for direction in 0..6 { @widths[link(site, direction)] = 0 }
  }
}

// Removes the strands of a network. Every vein starts over, or the lace would be back by midnight.
pub fn Silk.lift(edit self, network: [u16]) {
  require network.size == link_count

  for strand, width in network {
    if width > 0 { @widths[strand] = 0 }
  }

  @last_veins.fill(0)
}
