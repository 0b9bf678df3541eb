// The whole dish, the pulse that moves it on, and the things that its keeper can do to it.
import json { Json }
import ./brush
import ./dice { Dice }
import ./flour { Flour }
import ./geometry { Point, Segment }
import ./ground { Groove, Ground, Survey, groove_reach }
import ./growth
import ./mesh { Site, far_end, link_count, near_end, site_count }
import ./mold { Mold }
import ./regions { Region, occupied_in }
import ./routes
import ./sieve
import ./silk { Silk }
import ./streaming
import ./veins

pub const pulses_per_hour = 20
pub const pulses_per_day = 24 * pulses_per_hour

// One unit of food keeps one site alive for one pulse.
pub const food_per_crumb = 500
const starving_below = 2 * pulses_per_hour
const ravenous_below = 200
const full_from = 1200

pub const pinch_reach = 1.1
pub const starter_reach = 1.8
const starter_food_per_site = 8000

pub data Dish {
  // The number that its dice started from, which also tells it from other dishes.
  seed: u32,
  flour: Flour,
  mold: Mold,
  ground: Ground,
  dice: Dice,
  pulses: Size = 0,
  silk: Silk = Silk(),
}

pub Dish is Json

pub fn Dish.new(seed: u32) -> Dish {
  Dish { seed, flour: Flour(), mold: Mold(), ground: Ground(), dice: Dice { state: seed } }
}

pub fn Dish.day(self) -> Int { @pulses / pulses_per_day + 1 }

pub fn Dish.hour(self) -> Int { @pulses % pulses_per_day / pulses_per_hour }

// Unless it eats, the next pulse's upkeep will take all that the mold has.
pub fn Dish.is_on_last_pulse(self) -> Bool {
  claim result == (@mold.is_alive() and every site in 0..site_count { @mold.reserves[site] <= 1 })

  @mold.is_alive() and @mold.reserves.all(reserve => reserve <= 1)
}

spec fn Dish.can_eat_at(self, site: Site) -> Bool {
  @mold.covers(site) and @flour.heaps[site] > 0 and not @ground.is_lit(site)
}

pub fn Dish.has_food_under_mold(self) -> Bool {
  claim result == any site in 0..site_count { @can_eat_at(site) }

  survey = @ground.survey(@flour)
  for site in 0..site_count {
    if @mold.covers(site) and survey.food[site] > 0 { return true }
  }

  false
}

pub fn Dish.pulse(edit self) {
  // A severed piece lives on its own reserves. Unless it rejoins the rest, it gains the crumbs that
  // it ate itself and loses one unit for each living site, and nothing else comes in or goes out.
  claim every region: Region {
    if old @mold.is_cut_off(region) and @mold.is_cut_off(region) {
      meal = (old @flour.crumbs_in(region) - @flour.crumbs_in(region)) * food_per_crumb
      upkeep = occupied_in(region, old @mold.reserves)
      @mold.food_in(region) == old @mold.food_in(region) + meal - upkeep
    }
  }

  // A heap loses one crumb at most, and only to mold that lies on it in the shade.
  claim every site in 0..site_count {
    if @flour.heaps[site] != old @flour.heaps[site] {
      @flour.heaps[site] == old @flour.heaps[site] - 1
        and old @mold.covers(site)
        and not old @ground.is_lit(site)
    }
  }

  // It all dies only if it was on its last pulse with nothing to eat. If there was a crumb, it ate.
  claim if old @mold.is_alive() and not old @is_on_last_pulse() { @mold.is_alive() }
  claim if old @is_on_last_pulse() and old @has_food_under_mold() {
    @mold.is_alive() and @flour.eaten > old @flour.eaten
  }

  // The veins answer to this pulse's own flows, and to the lamp where it stands.
  claim before veins.adapt(_, _, sensed) {
    every site in 0..site_count { (sensed.glare[site] > 0) == old @ground.is_lit(site) }
  }

  claim before veins.adapt(_, flows) {
    last streaming.stream returned measured and flows == measured
  }

  claim veins.adapt.calls.size == 1

  // The mold reaches new ground only by growing, and goes by the dish as it was before the pulse.
  claim any growth.smell returned scent {
    every site in 0..site_count {
      if @mold.covers(site) and not old @mold.covers(site) {
        growth.grew_by_the_rules(site, @mold, old @ground, old @ground.survey(old @flour), scent)
      }
    }
  }

  // It never enters a groove or leaves the dish, and if it's all in the shade, it stays there.
  claim (old @ground).allows_growth(old @mold, @mold)
  claim if (old @ground).shades(old @mold) { (old @ground).shades(@mold) }

  // Every vein leaves a trail, nothing else does, and a trail fades by one step each hour.
  claim every vein in 0..link_count {
    fading = if @pulses % pulses_per_hour == 0 { 1 } else { 0 }
    if @mold.widths[vein] == 0 {
      @ground.trails[vein] == max(0, old @ground.trails[vein] - fading)
    } else {
      @ground.trails[vein] >= max(1, old @ground.trails[vein]) - fading
    }
  }

  // A groove stays bare, and heals only as the clock strikes the hours.
  claim if old @ground.has_bare_grooves(@mold) { @ground.has_bare_grooves(@mold) }
  claim if @pulses % pulses_per_hour == 0 {
    @ground.has_healed_an_hour(old @ground)
  } else {
    identical(@ground.grooves, old @ground.grooves)
  }

  // Silk changes only at midnight, by the veins that are there then. None ever fades.
  claim if @pulses % (24 * pulses_per_hour) == 0 {
    @silk.is_a_midnight_after(old @silk, @mold.widths)
  } else {
    identical(@silk, old @silk)
  }

  claim every strand in 0..link_count { @silk.widths[strand] >= old @silk.widths[strand] }

  claim @flour.served == old @flour.served and @pulses == old @pulses + 1
  claim @seed == old @seed and identical(@ground.lamp, old @ground.lamp)

  // It eats first, or a crumb would come too late for a mold that's on its last pulse.
  survey = @ground.survey(@flour)
  eat(edit @mold, edit @flour, survey, edit @dice)
  spec before = @mold
  @mold.pay_upkeep()
  prove every region: Region {
    @mold.food_in(region) == before.food_in(region) - occupied_in(region, old @mold.reserves)
  } by {
    // What each site pays adds up to the region's upkeep.
    regions.same_sites_are_occupied(region, old @mold.reserves, before.reserves)
    regions.each_site_loses_one(region, before.reserves, @mold.reserves)
  }

  pieces = routes.plan(@mold, survey, edit @dice)
  flows = streaming.stream(edit @mold, pieces, survey)
  veins.adapt(edit @mold, flows, survey)
  veins.retreat(edit @mold, pieces, survey)
  growth.spread(edit @mold, @ground, survey, edit @dice)
  @ground.mark_trails(@mold.widths)
  @pulses += 1
  if @pulses % pulses_per_hour == 0 { @ground.pass_hour() }
  if @pulses % pulses_per_day == 0 { @silk.pass_midnight(@mold.widths) }
}

// Whatever silk is on the dish, a pulse does just the same to all the rest.
pub proof fn silk_never_changes_a_pulse(dish: Dish, other_silk: Silk) {
  claim if pulsed(dish) is some(one) and pulsed(Dish { ..dish, silk: other_silk }) is some(other) {
    identical(Dish { ..one, silk: other.silk }, other)
  }
}

// It's an optional so that a claim can leave out a pulse that doesn't return.
fn pulsed(dish: Dish) -> Dish? {
  var next = copy dish
  next.pulse()
  next
}

fn eat(edit mold: Mold, edit flour: Flour, survey: Survey, edit dice: Dice) {
  // Each crumb that leaves the dish becomes food, in the living site that it lay on.
  claim every site in 0..site_count {
    crumbs_eaten = old flour.heaps[site] - flour.heaps[site]
    mold.reserves[site] == old mold.reserves[site] + crumbs_eaten * food_per_crumb
      and (crumbs_eaten == 0 or (crumbs_eaten == 1 and old mold.covers(site)))
  }

  claim every region: Region {
    crumbs_eaten = old flour.crumbs_in(region) - flour.crumbs_in(region)
    mold.food_in(region) == old mold.food_in(region) + crumbs_eaten * food_per_crumb
  }

  claim every site in 0..site_count {
    if survey.glare[site] > 0 { flour.heaps[site] == old flour.heaps[site] }
  }

  // A mold that's starving all over leaves no meal to chance.
  claim if every site in 0..site_count { old mold.reserves[site] < starving_below } {
    every site in 0..site_count {
      if old mold.covers(site) and old flour.heaps[site] > 0 and survey.glare[site] == 0 {
        flour.heaps[site] < old flour.heaps[site] and flour.eaten > old flour.eaten
      }
    }
  }

  claim mold.widths == old mold.widths and flour.served == old flour.served

  is_starving = mold.reserves.all(reserve => reserve < starving_below)
  for site in 0..site_count {
    if flour.heaps[site] == 0 or survey.glare[site] > 0 or not mold.covers(site) { continue }
    if is_starving or has_appetite(mold.reserves[site] - 1, edit dice) {
      flour.eat_crumb(site)
      mold.nourish(site, food_per_crumb)
    }
  }
}

// `spare` is the food that a site has beyond this pulse's upkeep.
fn has_appetite(spare: u32, edit dice: Dice) -> Bool {
  0 < spare < full_from and dice.one_in(if spare < ravenous_below { 16 } else { 130 })
}

// Sets down a blob of mold from the culture jar.
pub fn Dish.set_mold(edit self, at: Point) {
  claim identical(self, Dish { ..old self, mold: @mold })
  claim @ground.allows_growth(old @mold, @mold) and @mold.keeps_veins_of(old @mold)
  claim every site in 0..site_count {
    if mesh.sites_around(at, starter_reach).has(site) and @ground.is_passable(site) {
      @mold.reserves[site] > old @mold.reserves[site]
    } else {
      @mold.reserves[site] == old @mold.reserves[site]
    }
  }

  sites = @ground.landing_sites(at, starter_reach)
  for done, site in sites {
    invariant every other in 0..site_count {
      if sites[..done].has(other) {
        @mold.reserves[other] > old @mold.reserves[other]
      } else {
        @mold.reserves[other] == old @mold.reserves[other]
      }
    }

    @mold.settle(site, starter_food_per_site)
  }
}

pub fn Dish.sift(edit self, over: Point, openings: [Bool]) {
  claim identical(self, Dish { ..old self, flour: @flour, dice: @dice })
  claim every site in 0..min(site_count, openings.size) {
    openings[site] or @flour.heaps[site] == old @flour.heaps[site]
  }

  sieve.shake(edit @flour, over, openings, edit @dice)
}

// Drops crumbs by hand.
pub fn Dish.sprinkle(edit self, along: Segment) {
  claim identical(self, Dish { ..old self, flour: @flour }) and @flour.eaten == old @flour.eaten
  claim every site in 0..site_count {
    mesh.sites_along(along, pinch_reach).has(site) or @flour.heaps[site] == old @flour.heaps[site]
  }

  claim every site in 0..site_count { @flour.heaps[site] >= old @flour.heaps[site] }

  for site in mesh.sites_along(along, pinch_reach) {
    for _ in 0..6 { @flour.drop_crumb(site) }
  }
}

// Pushes crumbs along with the brush, and returns where they now lie.
pub fn Dish.sweep(edit self, along: Segment, pile: [Site]) -> List<Site> {
  // It moves only crumbs, and none is lost, made or eaten.
  claim identical(self, Dish { ..old self, flour: @flour })
  claim @flour.served == old @flour.served and @flour.eaten == old @flour.eaten

  // A crumb that it doesn't reach stays where it is, and its path is clean apart from the new pile.
  spec under = mesh.sites_around(along.to, 2.0)
  spec reached = pile + mesh.sites_along(along, 2.0) + under
  claim every site in 0..site_count {
    reached.has(site) or @flour.heaps[site] == old @flour.heaps[site]
  }

  claim every site in reached { result.has(site) or @flour.heaps[site] == 0 }

  // There's a pile just if it reached a crumb. That's under the brush, and as even as it can be.
  claim result.is_empty() == every site in reached { old @flour.heaps[site] == 0 }
  claim every site in result { reached.has(site) and (under.is_empty() or under.has(site)) }
  claim every one in under {
    every other in under { @flour.heaps[one] <= @flour.heaps[other] + 1 }
  }

  claim if result.is_empty() { identical(self, old self) }

  brush.push(edit @flour, along, pile)
}

// Scrapes away the mold and the silk under a stroke of the knife, and leaves a groove that the mold
// can't grow across.
pub fn Dish.cut(edit self, along: Segment) {
  claim identical(self, Dish { ..old self, mold: @mold, ground: @ground, silk: @silk })
  claim identical(@ground, Ground { ..old @ground, grooves: @ground.grooves })
  claim @mold.keeps_veins_of(old @mold)
  claim identical(
    @ground.grooves[..],
    old @ground.grooves + [Groove { cut: along, hours_left: 36 }],
  )
  claim every site in 0..site_count {
    is_scraped = mesh.sites_along(along, groove_reach).has(site)
    @mold.reserves[site] == if is_scraped { 0 } else { old @mold.reserves[site] }
  }

  claim if old @ground.has_bare_grooves(@mold) { @ground.has_bare_grooves(@mold) }

  // It takes each strand of silk that has an end in the groove, and no other.
  claim @silk.last_veins == old @silk.last_veins
  claim every strand in 0..link_count {
    groove = mesh.sites_along(along, groove_reach)
    is_cut = groove.has(near_end(strand)) or groove.has(far_end(strand))
    @silk.widths[strand] == if is_cut { 0 } else { old @silk.widths[strand] }
  }

  scraped = mesh.sites_along(along, groove_reach)
  for site in scraped { _ = @mold.lift(site) }
  @silk.trim(scraped)
  @ground.grooves.push(Groove { cut: along })
}
