// Sifting flour through a stencil.
import ./dice { Dice }
import ./flour { Flour }
import ./geometry { Point }
import ./mesh { site_count }

pub const sieve_radius = 11.0

// One shake of the sieve. Flour that lands on the paper goes back in the bag, and isn't counted.
pub fn shake(edit flour: Flour, over: Point, openings: [Bool], edit dice: Dice) {
  claim every site in 0..min(site_count, openings.size) {
    openings[site] or flour.heaps[site] == old flour.heaps[site]
  }

  claim flour.eaten == old flour.eaten

  for site in mesh.sites_around(over, sieve_radius) {
    if openings[site] and not dice.one_in(4) { flour.drop_crumb(site) }
  }
}

// Where to shake the sieve to cover the whole dish. It's a spiral from the middle outward.
pub fn tour() -> List<Point> {
  List.filled_by(tour_shakes, index => {
    share = (F64(index) / F64(tour_shakes)).sqrt()
    Point.polar(share * (mesh.dish_radius + 3.0), share * 26.0)
  })
}

const tour_shakes = 190
