// How the mold is doing, which goes by its largest piece.
import ./census
import ./dish { Dish, food_per_crumb, pulses_per_hour }

pub type Mood = absent | searching | feeding | fasting | hungry

pub fn mood_of(dish: Dish) -> Mood {
  largest = census.pieces(dish).first() else return :absent
  in_shade = dish.ground.survey(dish.flour).food.sum(heap => Int(heap))
  hours_of_food = (largest.food + in_shade * food_per_crumb) / largest.sites / pulses_per_hour

  // Crumbs are no help to a piece that will starve before it can eat them.
  if hours_of_food < 12 or largest.hours_in_reserve() < 2 { return :hungry }

  // The last few crumbs of a meal last for days, and feed next to nothing.
  if 4 * in_shade < largest.sites { return :fasting }
  if 2 * largest.crumbs < in_shade { :searching } else { :feeding }
}
