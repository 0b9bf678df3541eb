import ./dice { Dice }
import ./flour { Flour }
import ./ground { Ground }

test "more flow never calls for a thinner vein, and any flow calls for one" (a: u32, b: u32) {
  expect width_for(min(a, b)) <= width_for(max(a, b))
  expect (width_for(a) > 0) == (a > 0)
}

test "the busiest vein ends up thickest, and the idle one is abandoned" {
  var mold = Mold(), flows = List.filled(link_count, u32(0))
  for site in 100..104 { mold.settle(site, 100) }
  flows[link(100, 0)] = 2500
  flows[link(101, 0)] = 4
  survey = Ground().survey(Flour())
  for _ in 0..80 { adapt(edit mold, flows, survey) }
  expect [100, 101, 102].map(site => mold.widths[link(site, 0)]) == [700, 28, 0]
}

test "a branch is drawn back as far as the last crumb, with all its food" {
  var mold = Mold(), flour = Flour(), dice = Dice { state: 1 }
  for site in 100..105 { mold.settle(site, 125) }
  for site in [100, 102] { flour.drop_crumb(site) }
  for _ in 0..25 { mold.pay_upkeep() }
  survey = Ground().survey(flour)
  retreat(edit mold, routes.plan(mold, survey, edit dice), survey)
  expect mold.reserves[100..105] == [100, 100, 300, 0, 0]
}

test "a vein that was busy thins to fit a trickle within half a day, and goes when that stops" {
  var mold = Mold(), flows = List.filled(link_count, u32(0)), widths = List<u16>()
  for site in [100, 101] { mold.settle(site, 100) }
  survey = Ground().survey(Flour())
  for flow in [2500, 4, 100, 0, 2500] {
    flows[link(100, 0)] = u32(flow)
    for _ in 0..240 { adapt(edit mold, flows, survey) }
    widths.push(mold.widths[link(100, 0)])
  }

  expect widths == [700, 28, 140, 0, 0]
}

test "a vein withers if either end is under the lamp, though its flow is the same" {
  var mold = Mold(), survey = Ground().survey(Flour())
  for site in 100..104 { mold.settle(site, 100) }
  for site in 100..103 { mold.resize_vein(link(site, 0), 700) }
  survey.glare[101] = 1
  adapt(edit mold, List.filled(link_count, u32(2500)), survey)
  expect [100, 101, 102].map(site => mold.widths[link(site, 0)]) == [663, 663, 700]
}
