import ../helpers { pass_midnights, ringed_dish, silken_doily, strand_count }
import ./geometry { Point, Segment }
import ./mesh

test name_from {
  "  First doily "       => "First doily"
  ""                     => "Untitled lace"
  " \t\u{a0}\u{3000}"    => "Untitled lace"
  "<b>Gran's</b> collar" => "<b>Gran's</b> collar"
}

test "a name has 40 characters at most, however they're spelled" {
  character = each("w", "é", "e\u{301}", "👩\u{200d}🔬")
  full = character.repeat(40)
  expect name_from("  {full}  ") == full and not is_too_long("  {full}  ")
  expect name_from("{full}x") == full and is_too_long("{full}x")
  expect name_from("{character.repeat(39)} x") == character.repeat(39)
}

fn lift(edit dish: Dish) -> Lace {
  lace = Lace.on(dish, 1, "", Moment.epoch()) else panic("it should have enough eyelets")
  lace.lift_from(edit dish)
  lace
}

test "it takes ten eyelets to lift" {
  expect Lace.on(Dish(1), 1, "", Moment.epoch()) is none
  expect Lace.on(ringed_dish(9), 1, "", Moment.epoch()) is none
  expect Lace.on(ringed_dish(10), 1, "", Moment.epoch())?.eyelets == 10
}

test "lifting takes the silk and nothing else, and every vein then needs two new midnights" {
  set_time_limit(120s)
  doily = silken_doily()
  var dish = copy doily
  lace = lift(edit dish)
  expect (lace.day, lace.eyelets) == (3, 128) and lace.strands.all_widths() == doily.silk.widths
  expect json.decode<Lace>(json.encode(lace)) == lace
  expect dish == Dish { ..doily, silk: Dish(3).silk }
  pass_midnights(edit dish, 1)
  expect strand_count(dish.silk.widths) == 0
  pass_midnights(edit dish, 1)
  next = lift(edit dish)
  expect (strand_count(next.strands.all_widths()), next.eyelets) == (1398, 94)
}

test "a doily that's cut in two is lifted a part at a time, the larger first" {
  set_time_limit(120s)
  var dish = silken_doily()
  dish.cut(Segment { from: Point { x: 10.0, y: -36.0 }, to: Point { x: 10.0, y: 36.0 } })
  for (strands, eyelets, is_left) in [(1335, 72, true), (629, 32, false)] {
    before = copy dish.silk.widths
    lace = lift(edit dish)
    lifted = lace.strands.all_widths()
    expect (strand_count(lifted), lace.eyelets) == (strands, eyelets)
    for strand, width in lifted {
      expect width + dish.silk.widths[strand] == before[strand]
      expect width == 0 or (mesh.position(mesh.near_end(strand)).x < 10.0) == is_left
    }
  }
}

test "lace takes nothing from another dish" {
  var first = ringed_dish(10)
  other = Dish { ..first, seed: 2 }
  var after = copy other
  lift(edit first).lift_from(edit after)
  expect after == other
}
