// The dish that's on the bench, and everything that changes it.
import ../rules/dish { Dish }
import ../rules/geometry { Point }

pub var dish = Dish(u32(Random.below(1 << 32)))

pub fn sift(over: Point, openings: [Bool]) { @dish.sift(over, openings) }

pub fn set_mold(at: Point) { @dish.set_mold(at) }
