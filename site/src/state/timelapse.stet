// The dish's time. While it's watched, a day goes by in a minute. While nobody is there a day takes
// a day, and what was missed is played quickly on their return.
import widgets/toasts
import ../rules/dish { pulses_per_day, pulses_per_hour }
import ../rules/schedule { Pace, Schedule, goes_on_unwatched }
import ./keeper
import ./lifting
import ./paper
import ./tending

const unwatched_pulse = 24h / pulses_per_day

pub var schedule = Schedule()
pub var seen_at = Clock.now()
pub var is_in_sight = Window.is_visible()

pub live rest = @schedule.rest(keeper.dish, keeper.mood)

pub live is_time_passing = @schedule.pace != :paused
  and not tending.is_elsewhere
  and paper.stage == :lifted
  and not lifting.is_asking
  and keeper.mood != :absent
  and @rest is none

pub fn set_pace(next: Pace) { @schedule.pace = next }

pub fn rouse_for_meal() { @schedule.rouse_for_meal(keeper.dish) }

pub fn wake_for_a_day() { @schedule.wake_for_a_day(keeper.dish) }

pub fn admit_mold() {
  count_absence()
  @schedule.admit_mold(keeper.dish)

  // What the last mold lived through mustn't be told of the next.
  if keeper.mood == :absent {
    replay.stop()
    tell_of_replay.stop()
  }
}

pub fn start_over() { @schedule = Schedule() }

pub fn restore(saved: Schedule, last_seen_at: Moment) {
  @schedule = saved
  @seen_at = last_seen_at
  count_absence()
}

pub fn count_absence() {
  now = Clock.now()

  // The device's clock may have been set back.
  missed = max(0, (now - @seen_at).ms() / unwatched_pulse.ms())
  if @is_time_passing { @schedule.miss(missed) }
  @seen_at = now
}

// A gap between these looks is time that was spent hidden, or with the device asleep.
task watch_for_absences {
  run while @is_in_sight

  loop {
    count_absence()
    await sleep(1s)
  }
}

task keep_pulsing {
  var due = Clock.monotonic()
  loop {
    await until @is_in_sight and @is_time_passing
    if @schedule.is_replaying() {
      replay()
      await until not replay.running
    }

    day = if @schedule.pace == :fast { 15s } else { 1m }

    // Each pulse is timed from when the last was due, so that working it out doesn't slow the day.
    now = Clock.monotonic()
    due += day / pulses_per_day
    if due <= now { due = now + day / pulses_per_day }
    await sleep(due - now)
    if @is_in_sight and @is_time_passing { keeper.pulse() }
  }
}

// Plays time away for as long as time passes and the schedule has any left.
action replay() {
  skip if running

  var played = 0
  while @is_time_passing and @schedule.is_replaying() {
    if goes_on_unwatched(keeper.mood) { keeper.pulse() }
    @schedule.count_off_replayed_pulse(keeper.mood)
    played += 1
    if played % 5 == 0 { await sleep(10ms) }
  }

  hours = played / pulses_per_hour
  if hours > 0 { tell_of_replay(hours) }
}

// Only a toast with a button can be taken back, which stopping this does.
action tell_of_replay(hours: Int) {
  restart if running

  _ = await toasts.show_with_button(
    "The mold lived {hours.with_noun("hour", "hours")} while you were away.",
    "OK",
  )
}

task follow_visibility {
  loop {
    await Window.wait_for(["visibilitychange"])
    @is_in_sight = Window.is_visible()
  }
}
