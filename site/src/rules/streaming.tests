import ./dice { Dice }
import ./flour { Flour }
import ./ground { Ground }

fn stream_once(edit mold: Mold, edit dice: Dice) -> List<u32> {
  survey = Ground().survey(Flour())
  stream(edit mold, routes.plan(mold, survey, edit dice), survey)
}

test "food evens out within each piece, and none jumps the gap between them" (seed: u32) {
  var mold = Mold(), dice = Dice { state: seed }
  for site in 100..110 {
    mold.settle(site, if site == 100 { 9910 } else { 10 })
  }

  for site in 111..115 { mold.settle(site, 10) }
  for _ in 0..80 { _ = stream_once(edit mold, edit dice) }
  expect mold.reserves[100..110].all(reserve => 930 <= reserve <= 1080)
  expect mold.reserves[110..115] == [0, 10, 10, 10, 10]
}

test "a vein carries the strokes of all the sites beyond it, in and then out" {
  var mold = Mold(), flour = Flour(), dice = Dice { state: 1 }
  for site in 100..104 { mold.settle(site, 100) }
  flour.drop_crumb(100)
  survey = Ground().survey(flour)
  pieces = routes.plan(mold, survey, edit dice)
  expect pieces.map(piece => piece.heart) == [100]
  flows = stream(edit mold, pieces, survey)
  expect [flows[link(100, 0)], flows[link(101, 0)], flows[link(102, 0)]] == [12, 8, 4]
}
