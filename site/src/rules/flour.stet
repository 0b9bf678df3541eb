// The crumbs on the dish, and the count of where they've all gone.
import json { Json }
import ./mesh { Site, site_count }
import ./regions { Region }

// Crumbs that are dropped fill a spot only this far, though a brush can heap more on it.
pub const fullest_heap = 12

pub type Flour { pub readonly heaps: List<u32>, pub readonly served: Int, pub readonly eaten: Int }
  where heaps.size == site_count and eaten >= 0
  // Every crumb is either on the dish or counted as eaten.
  claim @served == @heaps.sum(heap => Int(heap)) + @eaten

pub Flour is Json {
  version = 2

  fn upgrade(take old: FlourV1) -> Flour {
    Flour { heaps: widened(old.heaps), served: old.served, eaten: old.eaten }
  }
}

// This is how flour was saved while a heap fitted in a byte.
type FlourV1 { heaps: List<u8>, served: Int, eaten: Int }
  where heaps.size == site_count and eaten >= 0
  claim @served == @heaps.sum(heap => Int(heap)) + @eaten

pub FlourV1 is Json

fn widened(heaps: [u8]) -> List<u32> {
  claim result.size == heaps.size and every site, heap in heaps { result[site] == heap }
  claim result.sum(heap => Int(heap)) == heaps.sum(heap => Int(heap))

  var wide = List<u32>()
  for heap in heaps { wide.push(heap) }
  wide
}

pub fn Flour.new() -> Flour {
  Flour { heaps: List.filled(site_count, u32(0)), served: 0, eaten: 0 }
}

pub fn Flour.on_dish(self) -> Int {
  claim result + @eaten == @served

  @heaps.sum(heap => Int(heap))
}

pub spec fn Flour.crumbs_in(self, region: Region) -> Int {
  range_list(0, site_count)
    .sum(site => if region.has(site) { Int(@heaps.get(site) else 0) } else { 0 })
}

// Drops one crumb. A heap that's full takes no more, and then the crumb stays in the sieve.
pub fn Flour.drop_crumb(edit self, site: Site) {
  spec added = if old @heaps[site] < fullest_heap { 1 } else { 0 }
  claim @served == old @served + added and @eaten == old @eaten
  claim @heaps[site] == old @heaps[site] + added
  claim every other in 0..site_count { other == site or @heaps[other] == old @heaps[other] }

  if @heaps[site] >= fullest_heap { return }
  @heaps[site] += 1
  @served += 1
}

pub fn Flour.eat_crumb(edit self, site: Site) {
  proved require @heaps[site] > 0
  claim @served == old @served and @eaten == old @eaten + 1
  claim @heaps[site] == old @heaps[site] - 1
  claim every other in 0..site_count { other == site or @heaps[other] == old @heaps[other] }

  @heaps[site] -= 1
  @eaten += 1
}

// Gathers all the crumbs at some sites, and shares them out over others. The first of those get any
// odd ones.
pub fn Flour.sweep(edit self, from: [Site], onto: [Site]) {
  proved require not onto.is_empty() and mesh.are_distinct(onto)
  proved require every site in onto { from.has(site) }
  claim @served == old @served and @eaten == old @eaten
  claim every site in 0..site_count {
    onto.has(site) or @heaps[site] == if from.has(site) { 0 } else { old @heaps[site] }
  }

  claim every one in onto {
    every other in onto { @heaps[one] <= @heaps[other] + 1 }
  }

  var crumbs = 0
  for site in from {
    crumbs += @heaps[site]
    @heaps[site] = 0
  }

  (share, odd) = (crumbs / onto.size, crumbs % onto.size)
  for index, site in onto {
    invariant @served
      == @heaps.sum(heap => Int(heap)) + crumbs - index * share - min(index, odd) + @eaten

    @heaps[site] += u32(if index < odd { share + 1 } else { share })
  }
}

test "crumbs that a full heap can't take aren't counted as served" {
  var flour = Flour()
  for _ in 0..20 { flour.drop_crumb(7) }
  flour.drop_crumb(8)
  flour.eat_crumb(7)
  expect (flour.served, flour.on_dish(), flour.eaten) == (13, 12, 1)
}
