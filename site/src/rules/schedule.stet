// When the mold is up, when it rests, which stops the dish's time, and when it has time to replay.
import json { Json }
import ./dish { Dish, pulses_per_day, pulses_per_hour }
import ./mood { Mood }
import ./refusal { Refusal }

// This is long enough for a hungry mold to reach crumbs that are put near it.
const hours_roused_by_food = 2

const longest_replay = 7 * pulses_per_day

pub table Pace | label: Str {
  paused       | "Pause"
  steady       | "A day a minute"
  fast         | "Four days a minute"
}

pub Pace is Json

pub type Schedule {
  pub pace: Pace = :steady,
  // A mold that has been fed stays up until this pulse.
  awake_until: Int = 0,
  // The keeper has chosen to keep it up until this pulse, even if it starves.
  may_starve_until: Int = 0,
  // The time away that has yet to be replayed.
  missed_pulses: Size = 0,
}

pub Schedule is Json

pub fn Schedule.new() -> Schedule {
  claim result.may_starve_until == 0

  Schedule {}
}

pub fn Schedule.rouse_for_meal(edit self, dish: Dish) {
  // Feeding neither grants the day in which it may starve, nor ends it.
  claim @may_starve_until == old @may_starve_until

  @awake_until = max(@awake_until, dish.pulses + hours_roused_by_food * pulses_per_hour)
}

pub fn Schedule.wake_for_a_day(edit self, dish: Dish) {
  claim every later: Dish {
    @may_starve(later) == (later.pulses - dish.pulses < 24 * pulses_per_hour)
  }

  @may_starve_until = dish.pulses + pulses_per_day
}

// A replay is started by `miss`, and is ended by `count_off_replayed_pulse` or `admit_mold`.
// Nothing else changes it, so whatever stops time only holds it up.
pub fn Schedule.is_replaying(self) -> Bool { @missed_pulses > 0 }

pub fn Schedule.miss(edit self, pulses: Size) {
  claim identical(self, Schedule { ..old self, missed_pulses: @missed_pulses })

  @missed_pulses = min(@missed_pulses + pulses, longest_replay)
}

// Once it was hungry, a mold would have dozed through the rest, even if it had been roused.
pub fn goes_on_unwatched(mood: Mood) -> Bool { mood is not (:hungry | :absent) }

// The replay ends with its last pulse, or sooner if that has left the mold hungry or dead.
pub fn Schedule.count_off_replayed_pulse(edit self, mood_after: Mood) {
  claim identical(self, Schedule { ..old self, missed_pulses: @missed_pulses })

  @missed_pulses = if goes_on_unwatched(mood_after) { @missed_pulses - 1 } else { 0 }
}

// Gets ready for mold to be set down. The whole dish shares its time, so none can join a mold that
// has yet to catch up. If the last mold has gone, its replay ends here.
pub fn Schedule.admit_mold(edit self, dish: Dish) {
  // A mold never lives through time from before it was set down.
  claim fails or @missed_pulses == 0

  // While any of the last mold lives, its replay and its waking day go on.
  claim fails == (dish.mold.is_alive() and old @missed_pulses > 0)
  claim if dish.mold.is_alive() { identical(self, old self) }

  // Any day that the last mold was woken for wasn't chosen for the next.
  claim if not dish.mold.is_alive() {
    every later: Dish { not @may_starve(later) }
  }

  if not dish.mold.is_alive() {
    @may_starve_until = 0
    @missed_pulses = 0
  }

  if @is_replaying() { fail Refusal.catching_up }
}

fn Schedule.may_starve(self, dish: Dish) -> Bool { dish.pulses < @may_starve_until }

pub type Rest = dozing | too_weak

// A hungry mold dozes, so that it can't starve unnoticed. Feeding keeps it up only until it's down
// to its last pulse, and from there it goes on just if it has something to eat.
pub fn Schedule.rest(self, dish: Dish, mood: Mood) -> Rest? {
  if @may_starve(dish) { return none }
  if dish.is_on_last_pulse() {
    return if dish.has_food_under_mold() { none } else { :too_weak }
  }

  if mood == :hungry and dish.pulses >= @awake_until { :dozing } else { none }
}

// Moves the dish on by a pulse, or returns false if the mold is resting.
pub fn Schedule.advance(self, edit dish: Dish, mood: Mood) -> Bool {
  // The last of the mold never starves, unless its keeper chose to wake it for a day.
  claim if old dish.mold.is_alive() and not @may_starve(old dish) { dish.mold.is_alive() }

  // However weak it is, a crumb that's on it in the shade revives it.
  claim if old dish.is_on_last_pulse() and old dish.has_food_under_mold() {
    result and dish.flour.eaten > old dish.flour.eaten and dish.mold.is_alive()
  }

  // Nothing but hunger stops time, and not even that once it has been woken.
  claim result or (not @may_starve(dish) and (mood == :hungry or dish.is_on_last_pulse()))
  claim result == (@rest(old dish, mood) is none)
  claim if result { dish.pulses == old dish.pulses + 1 } else { identical(dish, old dish) }

  if @rest(dish, mood) is not none { return false }
  dish.pulse()
  true
}
