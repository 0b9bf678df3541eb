// The rules about food are stated for regions, which may be any sites at all. If food only travels
// along veins, then none can enter or leave a region whose edge no vein crosses.
import ./mesh { Site, site_count }

pub type Region = Set<Int>

pub spec fn total_in(region: Region, amounts: [u32]) -> Int {
  range_list(0, amounts.size).sum(site => amount_in(region, amounts, site))
}

// How many of the region's sites hold anything.
pub spec fn occupied_in(region: Region, amounts: [u32]) -> Int {
  range_list(0, amounts.size).sum(site => min(1, amount_in(region, amounts, site)))
}

spec fn amount_in(region: Region, amounts: [u32], site: Int) -> Int {
  if region.has(site) and 0 <= site < amounts.size { Int(amounts[site]) } else { 0 }
}

pub fn transfer(edit amounts: List<u32>, from: Site, to: Site, amount: u32) {
  proved require amounts.size == site_count and from != to and amount <= amounts[from]
  claim amounts.size == site_count
  claim amounts[from] == old amounts[from] - amount and amounts[to] == old amounts[to] + amount
  claim every site in 0..site_count {
    site == from or site == to or amounts[site] == old amounts[site]
  }

  claim every region: Region {
    if region.has(from) == region.has(to) {
      total_in(region, amounts) == total_in(region, old amounts)
    }
  }

  spec before = amounts
  amounts[from] -= amount
  proof one_site_changes(before, amounts, from)
  spec halfway = amounts
  amounts[to] += amount
  proof one_site_changes(halfway, amounts, to)
}

proof fn one_site_changes(before: [u32], after: [u32], at: Int) {
  require before.size == after.size and 0 <= at < before.size
  require every site in 0..before.size { site == at or after[site] == before[site] }
  claim every region: Region {
    total_in(region, after) - amount_in(region, after, at)
      == total_in(region, before) - amount_in(region, before, at)
  } by {
    sum_differs_at(
      range_list(0, before.size),
      at,
      site => amount_in(region, before, site),
      site => amount_in(region, after, site),
    )
  }
}

pub proof fn each_site_loses_one(region: Region, before: [u32], after: [u32]) {
  require before.size == after.size
  require every site in 0..before.size { after[site] == max(0, before[site] - 1) }
  claim total_in(region, after) == total_in(region, before) - occupied_in(region, before)
}

pub proof fn same_sites_are_occupied(region: Region, before: [u32], after: [u32]) {
  require before.size == after.size
  require every site in 0..before.size { (after[site] > 0) == (before[site] > 0) }
  claim occupied_in(region, after) == occupied_in(region, before)
}
