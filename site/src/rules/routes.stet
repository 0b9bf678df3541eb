// In each pulse, every piece of the mold squeezes its food toward one spot, its heart, by the
// easiest veins. The heart moves and some veins clench from pulse to pulse, so detours get used
// too. That's what keeps loops alive, and makes lace instead of a tree.
import ./dice { Dice, scramble }
import ./ground { Survey }
import ./mesh { Direction, Site, link, neighbor, opposite, site_count }
import ./mold { Mold }

pub data Step { site: Site, inward: Direction }

// The way to the heart from each other site of a piece. A step comes after the one that it leads
// to.
pub data Routes { heart: Site, steps: List<Step> }

// This shares no factor with the number of sites, so striding by it visits each of them once.
const shuffling_stride = 2713
const clenched_effort = 300
const lit_effort = 600

// The routes for every piece. A heart is at a site that's feeding, if its piece has one.
pub fn plan(mold: Mold, survey: Survey, edit dice: Dice) -> List<Routes> {
  var efforts = List.filled(site_count, u32.max_value())
  var pieces = List<Routes>()
  var site: Site = dice.below(site_count)
  for needs_food in [true, false] {
    for _ in 0..site_count {
      site = (site + shuffling_stride) % site_count
      is_unreached = mold.covers(site) and efforts[site] == u32.max_value()
      if is_unreached and (survey.food[site] > 0 or not needs_food) {
        pieces.push(easiest_routes(site, mold, survey, edit efforts, edit dice))
      }
    }
  }

  pieces
}

data Arrival { effort: u32, step: Step }

fn is_easier(a: Arrival, b: Arrival) -> Bool { a.effort < b.effort }

// This is Dijkstra's search. `efforts` has the least effort with which each site has been reached.
fn easiest_routes(
  heart: Site,
  mold: Mold,
  survey: Survey,
  edit efforts: List<u32>,
  edit dice: Dice,
) -> Routes {
  var steps = List<Step>(), arrivals = Heap<Arrival>()
  efforts[heart] = 0
  arrivals.push(Arrival { effort: 0, step: Step { site: heart, inward: 0 } }, is_easier)
  while arrivals.pop(is_easier) is some(arrival) {
    site = arrival.step.site
    if arrival.effort > efforts[site] { continue }
    if site != heart { steps.push(arrival.step) }
    for direction in 0..6 {
      next = neighbor(site, direction)
      if not mold.has_vein(site, direction) or efforts[next] <= arrival.effort { continue }
      step = Step { site: next, inward: opposite(direction) }
      effort = arrival.effort + effort_of(step, mold, survey, edit dice)
      if effort < efforts[next] {
        efforts[next] = effort
        arrivals.push(Arrival { effort, step }, is_easier)
      }
    }
  }

  Routes { heart, steps }
}

// Wide veins are easier than thin ones. Those that lie on food are easiest, which is why the main
// veins follow the stencil.
fn effort_of(step: Step, mold: Mold, survey: Survey, edit dice: Dice) -> u32 {
  if survey.glare[step.site] > 0 { return lit_effort }
  vein = link(step.site, step.inward)
  length = 100 + scramble(u32(vein)) % 60
  drag = length * (40 + 15_000 / (150 + u32(mold.widths[vein])))
  is_feeding = survey.food[step.site] > 0
  is_clenched = dice.one_in(if is_feeding { 12 } else { 200 })
  drag / (if is_feeding { 1000 } else { 400 }) + (if is_clenched { clenched_effort } else { 0 })
}
