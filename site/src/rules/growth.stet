// Where the mold spreads: toward food, away from light, and over fresh ground before old trails.
import ./dice { Dice }
import ./ground { Ground, Survey }
import ./mesh { Direction, Site, link_count, neighbor, site_count }
import ./mold { Mold }
import ./regions { Region }
import ./veins { youth }

// Food can be smelled from this many sites away, which is right across the dish.
const scent_range = 100
const near_scent = scent_range - 8

const food_to_grow = 24
const food_per_step_of_fan = 24

// Near a meal the mold fans out freely. Elsewhere it only does so if it has plenty to spare.
fn food_to_explore(scent: u32) -> u32 {
  if scent >= near_scent { 130 } else { 900 }
}

// A site that has just been reached is on open agar, at the end of a vein from a neighbor that
// neither went toward the lamp nor passed over fresh ground. `mold` is the mold once it has grown.
pub spec fn grew_by_the_rules(
  site: Site,
  mold: Mold,
  ground: Ground,
  survey: Survey,
  scent: [u32],
) -> Bool {
  survey.is_passable[site] and any back in 0..6 {
    from = neighbor(site, back)
    mold.has_vein(site, back)
      and (survey.glare[site] == 0 or survey.glare[site] < survey.glare[from])
      and (ground.is_fresh(site) or every way in 0..6 {
        next = neighbor(from, way)
        if is_open(from, next, mold, survey) and ground.is_fresh(next) { scent[next] < scent[site] }
      })
  }
}

spec fn is_all_in_shade(mold: Mold, survey: Survey) -> Bool {
  every site in 0..site_count { not mold.covers(site) or survey.glare[site] == 0 }
}

pub fn spread(edit mold: Mold, ground: Ground, survey: Survey, edit dice: Dice) {
  // It grows wherever a site chose to, and nowhere else.
  claim every best_way(site) returned choice {
    if choice is some(way) { mold.has_vein(site, way) }
  }

  claim every site in 0..site_count {
    if mold.covers(site) and not old mold.covers(site) {
      any best_way(from) returned some(way) { neighbor(from, way) == site }
    }
  }

  claim every site in 0..site_count {
    if mold.covers(site) and not old mold.covers(site) {
      grew_by_the_rules(site, mold, ground, survey, smell(old mold, survey))
    }
  }

  claim if old mold.is_alive() { mold.is_alive() }
  claim if is_all_in_shade(old mold, survey) { is_all_in_shade(mold, survey) }
  claim every vein in 0..link_count {
    old mold.widths[vein] == 0 or mold.widths[vein] == old mold.widths[vein]
  }

  claim every region: Region {
    if mold.is_cut_off(region) { mold.food_in(region) == old mold.food_in(region) }
  }

  scent = smell(mold, survey)
  for site in restless_sites(mold, scent, edit dice) {
    if best_way(site, dice.below(6), mold, ground, survey, scent) is some(way) {
      mold.bud(site, way)
    }
  }
}

// The sites that try to grow in this pulse.
fn restless_sites(mold: Mold, scent: [u32], edit dice: Dice) -> List<Site> {
  var sites = List<Site>()
  for site in 0..site_count {
    if mold.reserves[site] < food_to_grow { continue }
    if dice.one_in(pulses_between_tries(site, mold, scent[site])) { sites.push(site) }
  }

  sites
}

// The young edge tries far more often than old veins do. If the mold can't afford a broad fan all
// the way to the food, then little but its tips go on, as thin feelers.
fn pulses_between_tries(site: Site, mold: Mold, scent: u32) -> u32 {
  steps_to_food = scent_range - min(scent, scent_range)
  if 0 < scent < near_scent and mold.reserves[site] < steps_to_food * food_per_step_of_fan {
    return if mold.veins_at(site) <= 1 { 4 } else { 120 }
  }

  if mold.ages[site] < youth { 5 } else { 40 }
}

// How much food each site offers. That's most where there are crumbs that the mold hasn't reached,
// and one less for each step away from them. Scent goes round the lamp's light and round grooves.
fn smell(mold: Mold, survey: Survey) -> List<u32> {
  claim result.size == site_count
  claim every site in 0..site_count {
    if survey.food[site] > 0 and survey.is_passable[site] and not mold.covers(site) {
      result[site] == scent_range + Int(survey.food[site])
    } else {
      result[site] < scent_range
    }
  }

  var scent = List.filled(site_count, u32(0)), queue = Deque<Site>()
  for site in 0..site_count {
    if survey.food[site] > 0 and survey.is_passable[site] and not mold.covers(site) {
      scent[site] = scent_range + survey.food[site]
      queue.push_back(site)
    }
  }

  while queue.pop_front() is some(site) {
    fainter = min(scent[site], scent_range) - 1
    if fainter == 0 or mold.covers(site) { continue }
    for direction in 0..6 {
      next = neighbor(site, direction)
      if scent[next] == 0 and survey.is_passable[next] and survey.glare[next] == 0 {
        scent[next] = fainter
        queue.push_back(next)
      }
    }
  }

  scent
}

// Which way a site grows, if any. It looks round from `first`, which breaks ties.
fn best_way(
  site: Site,
  first: Direction,
  mold: Mold,
  ground: Ground,
  survey: Survey,
  scent: [u32],
) -> Direction? {
  // It takes an old trail only if that offers more food than all the fresh ground that's open.
  claim if result is some(way) and not ground.is_fresh(neighbor(site, way)) {
    every other in 0..6 {
      next = neighbor(site, other)
      if is_open(site, next, mold, survey) and ground.is_fresh(next) {
        scent[next] < scent[neighbor(site, way)]
      }
    }
  }

  // A trail never keeps it from food.
  claim every way in 0..6 {
    next = neighbor(site, way)
    if is_open(site, next, mold, survey) and scent[next] > scent[site] { result is not none }
  }

  // It never grows into a groove, off the dish or toward the lamp.
  claim if result is some(way) {
    next = neighbor(site, way)
    survey.is_passable[next] and survey.glare[next] <= survey.glare[site]
  }

  is_fleeing = survey.glare[site] > 0
  is_exploring = mold.ages[site] < youth and mold.reserves[site] >= food_to_explore(scent[site])
  var best: Direction? = none, best_appeal = -1
  for turn in 0..6 {
    way: Direction = (first + turn) % 6
    next = neighbor(site, way)
    if not is_open(site, next, mold, survey) { continue }
    is_fresh = ground.is_fresh(next)
    is_tempting = scent[next] > scent[site] or is_fleeing or (is_fresh and is_exploring)
    appeal = 2 * Int(scent[next]) + (if is_fresh { 1 } else { 0 })
    if is_tempting and appeal > best_appeal {
      best = way
      best_appeal = appeal
    }
  }

  best
}

// The mold only enters the light on its way out of it.
fn is_open(from: Site, to: Site, mold: Mold, survey: Survey) -> Bool {
  claim if not mold.covers(to) and survey.is_passable[to] and survey.glare[to] == 0 { result }

  is_dim_enough = survey.glare[to] == 0 or survey.glare[to] < survey.glare[from]
  not mold.covers(to) and survey.is_passable[to] and is_dim_enough
}
