// The brush, which pushes crumbs along. They lie under it at every step, so they never leave the
// dish.
import ./flour { Flour }
import ./geometry { Point, Segment }
import ./mesh { Site, site_count }

pub const brush_reach = 2.0

// One step of a drag. `pile` is where the last step left its crumbs, which is under the brush
// unless that had gone past the rim. This returns the new pile, which is empty if there are none.
pub fn push(edit flour: Flour, along: Segment, pile: [Site]) -> List<Site> {
  under = mesh.sites_around(along.to, brush_reach)
  reached = pile + mesh.sites_along(along, brush_reach) + under
  if reached.all(site => flour.heaps[site] == 0) { return [] }

  // Past the rim there's no spot under the brush, so the crumbs wait where it left the dish.
  landing = if under.is_empty() {
    nearest_first(reached, along.to)[..1]
  } else {
    nearest_first(under, along.to)
  }

  flour.sweep(reached, landing)
  landing
}

fn nearest_first(sites: [Site], to: Point) -> List<Site> {
  sites.sorted_by(site => to.distance_to(mesh.position(site)))
}
