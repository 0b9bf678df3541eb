// The dish that's on the bench, and the passing of its time.
import ../rules/dice { Dice }
import ../rules/dish { Dish }
import ../rules/geometry { Point }
import ../rules/patterns { Pattern }
import ../rules/sieve

pub var dish = first_meal()

fn first_meal() -> Dish {
  var fed = Dish(1), dice = Dice { state: 2 }
  openings = Pattern.doily.stencil().openings()
  for place in sieve.tour() { sieve.shake(edit fed.flour, place, openings, edit dice) }
  fed.set_mold(Point {})
  fed
}

task pass_time {
  loop {
    await sleep(125ms)
    @dish.pulse()
  }
}
