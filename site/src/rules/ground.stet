// What's on the agar besides the mold and its food: old trails, the lamp's light and knife cuts.
import json { Json }
import ./flour { Flour }
import ./geometry { Point, Segment }
import ./mesh { Site, link, link_count, site_count }
import ./mold { Mold }
import ./refusal { Refusal }

pub const lamp_radius = 9.0

// This is over half the length of the longest link, so no vein can step across a groove.
pub const groove_reach = 0.95
pub const hours_to_heal = 36

const faintest_drawn = 56

pub data Groove { cut: Segment, hours_left: u8 = hours_to_heal }
pub Groove is Json

pub data Ground {
  // How strong a trail each link has, from the thickest vein that has lain there.
  trails: List<u8>,
  lamp: Point? = none,
  grooves: List<Groove> = [],
} where trails.size == link_count

pub Ground is Json

pub fn Ground.new() -> Ground { Ground { trails: List.filled(link_count, u8(0)) } }

pub fn Ground.is_fresh(self, site: Site) -> Bool {
  claim result == every way in 0..6 { @trails[link(site, way)] == 0 }

  for direction in 0..6 {
    if @trails[link(site, direction)] > 0 { return false }
  }

  true
}

// A new thread's trail lasts for about a day, and a thick vein's for ten.
pub fn Ground.mark_trails(edit self, widths: [u16]) {
  require widths.size == link_count
  claim identical(self, Ground { ..old self, trails: @trails })
  claim every vein in 0..link_count {
    if widths[vein] == 0 {
      @trails[vein] == old @trails[vein]
    } else {
      @trails[vein] >= max(1, old @trails[vein])
    }
  }

  for vein, width in widths {
    if width > 0 {
      @trails[vein] = max(@trails[vein], u8(min(width / 3 + 1, 255)))
    }
  }
}

// The trails as they're drawn. The faintest are the smear that a fan leaves behind, and would hide
// the old lace.
pub fn Ground.trail_widths(self) -> List<u16> {
  @trails.map(trail => 3 * u16(max(trail, faintest_drawn) - faintest_drawn))
}

// Each groove is an hour nearer to healing than it was, and only those that were due have gone.
pub spec fn Ground.has_healed_an_hour(self, before: Ground) -> Bool {
  unhealed = before.grooves.filter(groove => groove.hours_left > 1)
  @grooves.size == unhealed.size and every index, groove in unhealed {
    identical(@grooves[index].cut, groove.cut)
      and @grooves[index].hours_left == groove.hours_left - 1
  }
}

pub fn Ground.pass_hour(edit self) {
  claim @has_healed_an_hour(old self)
  claim every vein in 0..link_count { @trails[vein] == max(0, old @trails[vein] - 1) }

  for edit trail in @trails {
    if trail > 0 { trail -= 1 }
  }

  @grooves.retain(groove => groove.hours_left > 1)
  for edit groove in @grooves { groove.hours_left -= 1 }
}

// What the mold can sense at each site.
pub data Survey {
  // The crumbs that it's willing to eat, which are those in the shade.
  food: List<u32>,
  glare: List<u8>,
  is_passable: List<Bool>,
} where food.size == site_count and glare.size == site_count and is_passable.size == site_count

pub spec fn Ground.is_lit(self, site: Site) -> Bool {
  @lamp is some(lamp) and mesh.sites_around(lamp, lamp_radius).has(site)
}

pub spec fn Ground.shades(self, mold: Mold) -> Bool {
  every site in 0..site_count { not (mold.covers(site) and @is_lit(site)) }
}

pub spec fn Ground.is_grooved(self, site: Site) -> Bool {
  any groove in @grooves { mesh.sites_along(groove.cut, groove_reach).has(site) }
}

pub spec fn Ground.is_passable(self, site: Site) -> Bool {
  mesh.is_on_dish(site) and not @is_grooved(site)
}

pub spec fn Ground.has_bare_grooves(self, mold: Mold) -> Bool {
  every site in 0..site_count { not (mold.covers(site) and @is_grooved(site)) }
}

// No site that the mold has gained is in a groove, or off the dish.
pub spec fn Ground.allows_growth(self, before: Mold, after: Mold) -> Bool {
  every site in 0..site_count {
    if after.covers(site) and not before.covers(site) { @is_passable(site) }
  }
}

pub fn Ground.survey(self, flour: Flour) -> Survey {
  claim every site in 0..site_count { result.is_passable[site] == @is_passable(site) }
  claim every site in 0..site_count { (result.glare[site] > 0) == @is_lit(site) }
  claim every site in 0..site_count {
    result.food[site] == if result.glare[site] > 0 { 0 } else { flour.heaps[site] }
  }

  var survey = Survey {
    food: flour.heaps,
    glare: List.filled(site_count, u8(0)),
    is_passable: @passable_sites(),
  }

  if @lamp is some(lamp) {
    for site in mesh.sites_around(lamp, lamp_radius) {
      depth = lamp_radius - lamp.distance_to(mesh.position(site))
      survey.glare[site] = u8((depth * 10.0).to_int_clamped(1, 255))
      survey.food[site] = 0
    }
  }

  survey
}

// For each site, whether the mold may be there.
fn Ground.passable_sites(self) -> List<Bool> {
  claim result.size == site_count
  claim every site in 0..site_count { result[site] == @is_passable(site) }

  var is_passable = List.filled_by(site_count, site => mesh.is_on_dish(site))
  for groove in @grooves {
    for site in mesh.sites_along(groove.cut, groove_reach) { is_passable[site] = false }
  }

  is_passable
}

// Where a blob lands when it's set down by hand. It keeps out of grooves, or it would bridge them.
pub fn Ground.landing_sites(self, at: Point, reach: F64) -> List<Site> {
  claim if succeeds {
    every site in 0..site_count {
      result.has(site) == (mesh.sites_around(at, reach).has(site) and @is_passable(site))
    }
  }

  claim succeeds == any site in mesh.sites_around(at, reach) { @is_passable(site) }

  in_reach = mesh.sites_around(at, reach)
  if in_reach.is_empty() { fail Refusal.off_the_dish }
  is_passable = @passable_sites()
  sites = in_reach.filter(site => is_passable[site])
  if sites.is_empty() { fail Refusal.in_a_groove }
  sites
}
