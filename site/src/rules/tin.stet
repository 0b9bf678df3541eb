// Pieces of mold that have been dried on filter paper. They keep for ever, and can be woken.
import json { Json }
import ./geometry { Point }
import ./ground { Ground }
import ./mesh { Site, link, link_count, site_count }
import ./mold { Mold }
import ./print { Print }
import ./refusal { Refusal }

pub const filter_radius = 5.0
pub const tin_capacity = 6

// A piece is spread over about this far when it's woken.
const waking_reach = 1.8

pub data Keepsake {
  day: Int,
  food: u32,
  // Its veins, as they lay around `center`.
  veins: Print,
  center: Point,
}

pub Keepsake is Json

pub type Tin { pub readonly keepsakes: List<Keepsake> }
  claim @keepsakes.size <= tin_capacity

pub Tin is Json

pub fn Tin.new() -> Tin { Tin { keepsakes: [] } }

spec fn Tin.food(self) -> Int { @keepsakes.sum(keepsake => Int(keepsake.food)) }

spec fn food_of(mold: Mold) -> Int { mold.reserves.sum(reserve => Int(reserve)) }

// Lifts off the mold that's under a round of filter paper.
pub fn Tin.dry(edit self, edit mold: Mold, center: Point, day: Int) {
  // A dried piece takes its own reserves with it, and no others.
  claim @food() + food_of(mold) == old @food() + food_of(old mold)
  claim if fails { identical(mold, old mold) and identical(self, old self) }

  // It's all the mold under the paper and no other, and it goes in after the pieces that were
  // there.
  spec under_paper = mesh.sites_around(center, filter_radius)
  spec has_mold = any site in under_paper { old mold.covers(site) }
  claim succeeds == (old @keepsakes.size < tin_capacity and has_mold)
  claim if succeeds {
    every site in 0..site_count {
      mold.reserves[site] == if under_paper.has(site) { 0 } else { old mold.reserves[site] }
    }
  }

  claim mold.keeps_veins_of(old mold)
  claim if succeeds { @keepsakes.size == old @keepsakes.size + 1 }
  claim every place, other in old @keepsakes { identical(@keepsakes[place], other) }

  if @keepsakes.size >= tin_capacity { fail Refusal.tin_is_full }
  sites = mesh.sites_around(center, filter_radius)
  if not sites.any(site => mold.covers(site)) { fail Refusal.no_mold_there }
  veins = veins_of(sites, mold)
  var food: u32 = 0
  for site in sites { food += mold.lift(site) }
  @keepsakes.push(Keepsake { day, food, veins, center })
}

fn veins_of(sites: [Site], mold: Mold) -> Print {
  var widths = List.filled(link_count, u16(0))
  for site in sites {
    for direction in 0..6 {
      widths[link(site, direction)] = mold.widths[link(site, direction)]
    }
  }

  Print(widths)
}

// Takes a piece out of the tin, and sets it on the dish as a blob.
pub fn Tin.wake(edit self, index: Int, edit mold: Mold, ground: Ground, at: Point) {
  // It wakes with exactly the food that it was dried with.
  claim @food() + food_of(mold) == old @food() + food_of(old mold)
  claim if fails { identical(mold, old mold) and identical(self, old self) }

  // The piece that was chosen is the one that wakes, and the others stay as they were, in order.
  claim if succeeds {
    food_of(mold) == food_of(old mold) + old @keepsakes[index].food
  }

  claim if succeeds { identical(@keepsakes[..], old @keepsakes.without(index)) }

  // It wakes just where it's put, if there's any open agar there, and never in a groove.
  spec in_reach = mesh.sites_around(at, waking_reach)
  claim succeeds == any site in in_reach { ground.is_passable(site) }
  claim ground.allows_growth(old mold, mold) and mold.keeps_veins_of(old mold)
  claim every site in 0..site_count {
    mold.reserves[site] == old mold.reserves[site]
      or (in_reach.has(site) and mold.reserves[site] > old mold.reserves[site])
  }

  sites = ground.landing_sites(at, waking_reach)
  var food_left = @keepsakes.remove(index).food
  for done, site in sites {
    share = u32(Int(food_left) / (sites.size - done))
    mold.settle(site, share)
    food_left -= share
  }
}
