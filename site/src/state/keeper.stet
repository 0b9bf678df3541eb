// The dish that's on the bench, and everything that changes it.
import ../rules/dish { Dish }

pub var dish = Dish(u32(Random.below(1 << 32)))
