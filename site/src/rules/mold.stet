// The mold's body: the food in each site that it covers, and the veins between those sites. Only
// this file can move food, so its claims hold whatever the mold decides to do.
import json { Json }
import ./mesh { Direction, Link, Site, far_end, link, link_count, near_end, neighbor, site_count }
import ./regions { Region, total_in }

pub const new_vein_width = 90

pub type Mold {
  // A site is alive for as long as it holds any food.
  pub readonly reserves: List<u32>,
  // A link has a vein if its width isn't zero.
  pub readonly widths: List<u16>,
  // How many pulses ago each site was reached, up to 255.
  pub readonly ages: List<u8>,
} where reserves.size == site_count and widths.size == link_count and ages.size == site_count
  // A vein only ever joins living sites.
  claim every vein in 0..link_count {
    @widths[vein] == 0 or (@reserves[near_end(vein)] > 0 and @reserves[far_end(vein)] > 0)
  }

pub Mold is Json

pub fn Mold.new() -> Mold {
  Mold {
    reserves: List.filled(site_count, u32(0)),
    widths: List.filled(link_count, u16(0)),
    ages: List.filled(site_count, u8(0)),
  }
}

pub fn Mold.covers(self, site: Site) -> Bool { @reserves[site] > 0 }

pub fn Mold.has_vein(self, site: Site, direction: Direction) -> Bool {
  @widths[link(site, direction)] > 0
}

pub fn Mold.veins_at(self, site: Site) -> Int {
  [0, 1, 2, 3, 4, 5].count(direction => @has_vein(site, direction))
}

pub fn Mold.is_alive(self) -> Bool {
  claim result == any site in 0..site_count { @covers(site) }

  @reserves.any(reserve => reserve > 0)
}

pub spec fn Mold.food_in(self, region: Region) -> Int { total_in(region, @reserves) }

pub spec fn Mold.lies_within(self, other: Mold) -> Bool {
  every site in 0..site_count { not @covers(site) or other.covers(site) }
}

// Each vein is as wide as it was, unless the mold has gone from one of its ends.
pub spec fn Mold.keeps_veins_of(self, before: Mold) -> Bool {
  every vein in 0..link_count {
    if before.widths[vein] > 0 and @covers(near_end(vein)) and @covers(far_end(vein)) {
      @widths[vein] == before.widths[vein]
    }
  }
}

// No vein crosses the edge of the region. A severed piece is such a region.
pub spec fn Mold.is_cut_off(self, region: Region) -> Bool {
  every vein in 0..link_count {
    @widths[vein] == 0 or region.has(near_end(vein)) == region.has(far_end(vein))
  }
}

// Sends food to a neighbor if a vein leads there, and returns how much went. The sender keeps
// enough to stay alive.
pub fn Mold.send(edit self, from: Site, direction: Direction, most: u32) -> u32 {
  claim @widths == old @widths
  claim result == if @has_vein(from, direction) { min(most, old @reserves[from] - 1) } else { 0 }
  claim @reserves[neighbor(from, direction)] == old @reserves[neighbor(from, direction)] + result
  claim every region: Region {
    if @is_cut_off(region) { @food_in(region) == old @food_in(region) }
  }

  if not @has_vein(from, direction) { return 0 }
  amount = min(most, @reserves[from] - 1)
  regions.transfer(edit @reserves, from, neighbor(from, direction), amount)
  amount
}

// Grows onto a neighboring site, which gets half of this one's food through a new vein.
pub fn Mold.bud(edit self, from: Site, direction: Direction) {
  require @reserves[from] >= 2
  claim every vein in 0..link_count { @widths[vein] >= old @widths[vein] }
  claim every region: Region {
    if @is_cut_off(region) { @food_in(region) == old @food_in(region) }
  }

  proof mesh.link_joins_neighbors(from, direction)
  to = neighbor(from, direction)
  regions.transfer(edit @reserves, from, to, @reserves[from] / 2)
  @fuse(to)
}

// Gives up a site, and draws its food back through a vein.
pub fn Mold.withdraw(edit self, from: Site, direction: Direction) {
  claim every vein in 0..link_count { @widths[vein] <= old @widths[vein] }
  claim every region: Region {
    if old @is_cut_off(region) { @food_in(region) == old @food_in(region) }
  }

  if not @has_vein(from, direction) { return }
  @drop_veins(from)
  regions.transfer(edit @reserves, from, neighbor(from, direction), @reserves[from])
}

// Changes a vein's width, or abandons it if that's zero. It can't make a vein where there's none.
pub fn Mold.resize_vein(edit self, vein: Link, width: u16) {
  if @widths[vein] > 0 { @widths[vein] = width }
}

// Adds the food from a crumb that has been eaten.
pub fn Mold.nourish(edit self, site: Site, food: u32) { @reserves[site] += food }

// Each living site uses up one unit of its own food, and dies if that was its last.
pub fn Mold.pay_upkeep(edit self) {
  claim every site in 0..site_count { @reserves[site] == max(0, old @reserves[site] - 1) }
  claim every vein in 0..link_count { @widths[vein] <= old @widths[vein] }

  for site in 0..site_count {
    if not @covers(site) { continue }
    if @reserves[site] == 1 { @drop_veins(site) }
    @reserves[site] -= 1
    if @ages[site] < 255 { @ages[site] += 1 }
  }
}

// Puts mold on a site by hand.
pub fn Mold.settle(edit self, site: Site, food: u32) {
  claim every vein in 0..link_count { old @widths[vein] == 0 or @widths[vein] == old @widths[vein] }

  if food == 0 { return }
  @reserves[site] += food
  @fuse(site)
}

// Takes the mold off a site by hand, and returns the food that it held.
pub fn Mold.lift(edit self, site: Site) -> u32 {
  claim result == old @reserves[site]
  claim every other in 0..site_count {
    @reserves[other] == if other == site { 0 } else { old @reserves[other] }
  }

  @drop_veins(site)
  replace(edit @reserves[site], 0)
}

// A new site joins all the mold that it touches, which is how loops close and pieces reunite.
fn Mold.fuse(edit self, site: Site) {
  proved require @covers(site)
  claim @reserves == old @reserves
  claim every vein in 0..link_count { @widths[vein] >= old @widths[vein] }
  claim every way in 0..6 {
    if @covers(neighbor(site, way)) { @has_vein(site, way) }
  }

  @ages[site] = 0
  for direction in 0..6 {
    if @covers(neighbor(site, direction)) and not @has_vein(site, direction) {
      @widths[link(site, direction)] = new_vein_width
    }
  }
}

fn Mold.drop_veins(edit self, site: Site) {
  claim @reserves == old @reserves
  claim every vein in 0..link_count {
    is_attached = near_end(vein) == site or far_end(vein) == site
    @widths[vein] == if is_attached { 0 } else { old @widths[vein] }
  }

  for direction in 0..6 { @widths[link(site, direction)] = 0 }
}
