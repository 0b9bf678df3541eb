// A finished piece of lace, which is the silk's largest network as it was lifted.
import json { Json }
import unicode
import ./dish { Dish }
import ./eyelets { count_eyelets }
import ./mesh { link_count }
import ./networks { largest_network }
import ./print { Print }

pub const eyelets_to_lift = 10
pub const longest_name = 40
pub const untitled = "Untitled lace"

pub type Lace {
  // Later ones have higher numbers, whatever the device's clock has done.
  pub readonly number: Int,
  pub readonly name: Text,
  pub readonly strands: Print,
  pub readonly eyelets: Size,
  // The seed and the day of the dish that it came from.
  pub readonly seed: u32,
  pub readonly day: Int,
  pub readonly lifted_at: Moment,
}

pub Lace is Json

// The lace that's on a dish, if it has enough eyelets to be lifted.
pub fn Lace.on(dish: Dish, number: Int, typed_name: Str, now: Moment) -> Lace? {
  spec largest = largest_network(dish.silk.widths)
  claim (result is none) == (count_eyelets(largest) < 10)
  claim if result is some(lace) {
    lace.strands.all_widths() == largest and lace.eyelets == count_eyelets(largest)
  }

  network = largest_network(dish.silk.widths)
  eyelets = count_eyelets(network)
  if eyelets < eyelets_to_lift { return none }
  Lace {
    number,
    name: name_from(typed_name),
    strands: Print(network),
    eyelets,
    seed: dish.seed,
    day: dish.day(),
    lifted_at: now,
  }
}

// Takes its strands off the dish, if that's the one that it came from.
pub fn Lace.lift_from(self, edit dish: Dish) {
  // The mold, its crumbs and its trails stay.
  claim identical(dish, Dish { ..old dish, silk: dish.silk })
  claim if dish.seed != @seed { identical(dish, old dish) }

  if dish.seed == @seed { dish.silk.lift(@strands.all_widths()) }
}

// Each strand ends up in the lace or on the dish, as wide as it was, and never in both. No vein has
// a midnight counted.
pub proof fn lifting_loses_and_doubles_nothing(dish: Dish, number: Int, name: Str, now: Moment) {
  claim if Lace.on(dish, number, name, now) is some(lace) {
    (lifted, left) = (lace.strands.all_widths(), without(lace, dish).silk)
    every strand in 0..link_count {
      lifted[strand] + left.widths[strand] == dish.silk.widths[strand]
        and (lifted[strand] == 0 or left.widths[strand] == 0)
        and left.last_veins[strand] == 0
    }
  }
}

spec fn without(lace: Lace, dish: Dish) -> Dish {
  var after = dish
  lace.lift_from(edit after)
  after
}

pub fn Lace.rename(edit self, typed_name: Str) {
  claim identical(self, Lace { ..old self, name: @name })

  @name = name_from(typed_name)
}

pub fn is_too_long(typed_name: Str) -> Bool {
  unicode.grapheme_count(unicode.trim(typed_name)) > longest_name
}

fn name_from(typed: Str) -> Text {
  // Cutting a name short can leave a space at its end.
  name = unicode.trim(unicode.first_graphemes(unicode.trim(typed), longest_name))
  if name.is_empty() { untitled } else { name }
}
