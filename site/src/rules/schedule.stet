// When the mold is up, and when it rests, which stops the dish's time.
import json { Json }
import ./dish { Dish, pulses_per_day, pulses_per_hour }
import ./mood { Mood }

// This is long enough for a hungry mold to reach crumbs that are put near it.
const hours_roused_by_food = 2

pub table Pace | label: Str {
  paused       | "Pause"
  steady       | "A day a minute"
  fast         | "Four days a minute"
}

pub Pace is Json

pub type Schedule {
  pub pace: Pace = :steady,
  // A mold that has been fed stays up until this pulse.
  awake_until: Int = 0,
  // The keeper has chosen to keep it up until this pulse, even if it starves.
  may_starve_until: Int = 0,
  pub missed_pulses: Size = 0,
}

pub Schedule is Json

pub fn Schedule.new() -> Schedule {
  claim result.may_starve_until == 0

  Schedule {}
}

pub fn Schedule.rouse_for_meal(edit self, dish: Dish) {
  // Feeding neither grants the day in which it may starve, nor ends it.
  claim @may_starve_until == old @may_starve_until

  @awake_until = max(@awake_until, dish.pulses + hours_roused_by_food * pulses_per_hour)
}

pub fn Schedule.wake_for_a_day(edit self, dish: Dish) {
  claim every later: Dish {
    @may_starve(later) == (later.pulses - dish.pulses < 24 * pulses_per_hour)
  }

  @may_starve_until = dish.pulses + pulses_per_day
}

fn Schedule.may_starve(self, dish: Dish) -> Bool { dish.pulses < @may_starve_until }

// A hungry mold dozes, so that it can't starve unnoticed.
pub fn Schedule.is_dozing(self, dish: Dish, mood: Mood) -> Bool {
  mood == :hungry and dish.pulses >= @awake_until and not @may_starve(dish)
}

// Moves the dish on by a pulse, or returns false if the mold is resting.
pub fn Schedule.advance(self, edit dish: Dish, mood: Mood) -> Bool {
  // The last of the mold never starves, unless its keeper chose to wake it for a day.
  claim if old dish.mold.is_alive() and not @may_starve(old dish) { dish.mold.is_alive() }

  if @is_dozing(dish, mood) { return false }
  dish.pulse()
  true
}
