// A finished piece of lace, which is the silk's largest network as it was lifted.
import json { Json }
import unicode
import ./dish { Dish }
import ./eyelets { count_eyelets }
import ./networks { largest_network }
import ./pressing { Print }

pub const eyelets_to_lift = 10
pub const longest_name = 40
pub const untitled = "Untitled lace"

pub type Lace {
  // Later ones have higher numbers, whatever the device's clock has done.
  pub readonly number: Int,
  pub readonly name: Text,
  pub readonly strands: Print,
  pub readonly eyelets: Size,
  // The seed and the day of the dish that it came from.
  pub readonly seed: u32,
  pub readonly day: Int,
  pub readonly lifted_at: Moment,
}

pub Lace is Json

// The lace that's on a dish, if it has enough eyelets to be lifted.
pub fn Lace.on(dish: Dish, number: Int, typed_name: Str, now: Moment) -> Lace? {
  network = largest_network(dish.silk.widths)
  eyelets = count_eyelets(network)
  if eyelets < eyelets_to_lift { return none }
  Lace {
    number,
    name: name_from(typed_name),
    strands: Print(network),
    eyelets,
    seed: dish.seed,
    day: dish.day(),
    lifted_at: now,
  }
}

// Takes its strands off the dish, if that's the one that it came from.
pub fn Lace.lift_from(self, edit dish: Dish) {
  if dish.seed == @seed { dish.silk.lift(@strands.all_widths()) }
}

pub fn Lace.rename(edit self, typed_name: Str) { @name = name_from(typed_name) }

pub fn is_too_long(typed_name: Str) -> Bool {
  unicode.grapheme_count(unicode.trim(typed_name)) > longest_name
}

fn name_from(typed: Str) -> Text {
  // Cutting a name short can leave a space at its end.
  name = unicode.trim(unicode.first_graphemes(unicode.trim(typed), longest_name))
  if name.is_empty() { untitled } else { name }
}
