import ../helpers { pass_midnights, sift_all, silken_doily, strand_count }
import ./dish { Dish, pulses_per_day }
import ./geometry { Point, Segment }
import ./tin { Tin }

// The first few links have these widths, and the rest have no vein.
fn veins_of(widths: [u16]) -> List<u16> { widths + List.filled(link_count - widths.size, u16(0)) }

test "a strand takes two midnights running, and keeps the greatest width that it's given" {
  var silk = Silk()
  silk.pass_midnight(veins_of([900, 50, 50, 0, 50]))
  expect silk.widths == veins_of([])
  silk.pass_midnight(veins_of([70, 80, 0, 50, 60]))
  expect silk.widths == veins_of([70, 80, 0, 0, 60])
  silk.pass_midnight(veins_of([20, 300, 50, 40, 0]))
  expect silk.widths == veins_of([70, 300, 0, 40, 60])
  silk.pass_midnight(veins_of([0, 0, 0, 0, 999]))
  expect silk.widths == veins_of([70, 300, 0, 40, 60])
}

test "a doily has no silk until its second midnight, and then 2,075 strands" {
  set_time_limit(120s)
  var dish = Dish(3)
  sift_all(edit dish, :doily)
  dish.set_mold(Point {})
  for _ in 0..2 * pulses_per_day {
    expect strand_count(dish.silk.widths) == 0
    dish.pulse()
  }

  expect (dish.flour.served, dish.flour.on_dish(), dish.flour.eaten) == (8277, 1998, 6279)
  expect strand_count(dish.silk.widths) == 2075
}

test "silk outlasts drying, the lamp and the mold's death" {
  set_time_limit(180s)
  var dish = silken_doily(), tin = Tin()
  spun = copy dish.silk.widths
  tin.dry(edit dish.mold, Point { x: 16.0, y: 3.0 }, 3)
  dish.ground.lamp = Point { x: -15.0 }
  expect dish.silk.widths == spun
  while dish.mold.is_alive() { dish.pulse() }
  for strand, width in spun { expect dish.silk.widths[strand] >= width }
}

test "the knife takes each strand that has an end in its groove, and no other" {
  set_time_limit(120s)
  var dish = silken_doily()
  (spun, stroke) =
    (copy dish.silk.widths, Segment { from: Point { x: -9.0, y: -30.0 }, to: Point { x: 20.0 } })
  dish.cut(stroke)
  for strand, width in spun {
    ends = [near_end(strand), far_end(strand)]
    is_cut = ends.any(site => stroke.distance_to(mesh.position(site)) <= 0.95)
    expect dish.silk.widths[strand] == if is_cut { 0 } else { width }
  }

  expect strand_count(dish.silk.widths) < strand_count(spun)
}

test "a mold lives the same with silk and without" {
  set_time_limit(120s)
  var silken = silken_doily()
  var bare = Dish { ..silken, silk: Silk() }
  sift_all(edit silken, :daisy)
  sift_all(edit bare, :daisy)
  pass_midnights(edit silken, 1)
  pass_midnights(edit bare, 1)
  expect Dish { ..silken, silk: bare.silk } == bare
}

test "a dish that was saved before there was silk has none, and no midnight counted" {
  set_time_limit(120s)
  dish = silken_doily()
  (saved_before, silk) = json.encode(dish).cut_text(`,"silk":`)
  expect silk is not none
  var opened = json.decode<Dish>(saved_before + "}")
  expect opened == Dish { ..dish, silk: Silk() }
  pass_midnights(edit opened, 1)
  expect strand_count(opened.silk.widths) == 0
}
