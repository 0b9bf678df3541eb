// The dish that's on the bench, and everything that changes it.
import ../rules/dish { Dish, pulses_per_day }
import ../rules/geometry { Point, Segment }
import ../rules/mood { mood_of }
import ./album
import ./timelapse

// This is long enough for a hungry mold to reach crumbs that are put near it.
const hours_roused_by_food = 2

pub var dish = Dish(u32(Random.below(1 << 32)))
pub live mood = mood_of(@dish)

pub fn pulse() {
  @dish.pulse()
  if @dish.pulses % pulses_per_day == 0 { album.press(@dish) }
}

pub fn sift(over: Point, openings: [Bool]) {
  @dish.sift(over, openings)
  timelapse.rouse(hours_roused_by_food)
}

pub fn set_mold(at: Point) {
  if @mood == :absent { @dish.set_mold(at) }
}

pub fn sprinkle(along: Segment) {
  @dish.sprinkle(along)
  timelapse.rouse(hours_roused_by_food)
}

pub fn cut(along: Segment) { @dish.cut(along) }

pub fn aim_lamp(at: Point?) { @dish.ground.lamp = at }
