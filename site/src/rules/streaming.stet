// One pulse of streaming. Food surges in to a piece's heart and back out, and a little more goes
// back to the hungry sites than to the full ones.
import ./ground { Survey }
import ./mesh { Site, link, link_count, neighbor, opposite, site_count }
import ./mold { Mold }
import ./regions { Region }
import ./routes { Routes }

// How much food a site pushes in each pulse.
const feeding_stroke = 24
const resting_stroke = 2

// Each pulse closes this fraction of the gap between a site's food and its piece's average.
const leveling = 8

data Shipment { from: Site, direction: mesh.Direction, amount: u32 }

// Returns how much flowed through each link.
pub fn stream(edit mold: Mold, pieces: [Routes], survey: Survey) -> List<u32> {
  // This holds whatever the routes say, so they need no proof of their own.
  claim every region: Region {
    if mold.is_cut_off(region) { mold.food_in(region) == old mold.food_in(region) }
  }

  // A link counts as idle just when no food was sent through it.
  claim every Mold.send(_, from, way) returned sent { result[link(from, way)] >= sent }
  claim every vein in 0..link_count {
    result[vein] == 0
      or any Mold.send(_, from, way) returned sent { link(from, way) == vein and sent > 0 }
  }

  claim mold.widths == old mold.widths and mold.lies_within(old mold)
  claim if old mold.is_alive() { mold.is_alive() }

  var flows = List.filled(link_count, u32(0))
  for shipment in shipments(mold, pieces, survey) {
    sent = mold.send(shipment.from, shipment.direction, shipment.amount)
    flows[link(shipment.from, shipment.direction)] += sent
  }

  flows
}

fn shipments(mold: Mold, pieces: [Routes], survey: Survey) -> List<Shipment> {
  // What each site gives and wants back, for itself and all the sites beyond it.
  var given = List.filled(site_count, u32(0)), wanted = List.filled(site_count, u32(0))
  var inbound = List<Shipment>(), outbound = List<Shipment>()
  for piece in pieces {
    average = average_reserve(mold, piece)
    for step in reverse piece.steps {
      (site, inner) = (step.site, neighbor(step.site, step.inward))
      reserve = mold.reserves[site]
      stroke: u32 = if survey.food[site] > 0 { feeding_stroke } else { resting_stroke }
      given[site] += stroke + (max(reserve, average) - average) / leveling
      wanted[site] += stroke + (max(reserve, average) - reserve) / leveling
      given[inner] += given[site]
      wanted[inner] += wanted[site]
      inbound.push(Shipment { from: site, direction: step.inward, amount: given[site] })
      outbound.push(Shipment {
        from: inner,
        direction: opposite(step.inward),
        amount: wanted[site],
      })
    }
  }

  outbound.reverse()
  inbound.append(outbound)
  inbound
}

fn average_reserve(mold: Mold, piece: Routes) -> u32 {
  total = Int(mold.reserves[piece.heart]) + piece.steps.sum(step => Int(mold.reserves[step.site]))
  u32(total / (piece.steps.size + 1))
}
