// The dish's time. While it's watched, a day goes by in a minute.
import json { Json }
import ../rules/dish { pulses_per_day, pulses_per_hour }
import ./keeper
import ./paper
import ./saving

pub table Pace | label: Str {
  paused       | "Pause"
  steady       | "A day a minute"
  fast         | "Four days a minute"
}

pub Pace is Json

pub data Schedule {
  pace: Pace = :steady,
  // A mold that has been roused stays up until this pulse.
  awake_until: Int = 0,
}

pub Schedule is Json

pub var schedule = Schedule {}

// A hungry mold dozes, so that it can't starve unnoticed.
pub live is_dozing = keeper.mood == :hungry and keeper.dish.pulses >= @schedule.awake_until

var is_in_sight = Window.is_visible()

pub live is_running = @is_in_sight
  and @schedule.pace != :paused
  and not saving.is_tended_elsewhere
  and paper.stage == :lifted
  and keeper.mood != :absent
  and not @is_dozing

pub fn set_pace(next: Pace) { @schedule.pace = next }

pub fn start_over() { @schedule = Schedule {} }

pub fn restore(saved: Schedule) { @schedule = saved }

pub fn rouse(hours: Int) {
  @schedule.awake_until = max(@schedule.awake_until, keeper.dish.pulses + hours * pulses_per_hour)
}

task keep_pulsing {
  run while @is_running

  loop {
    day = if @schedule.pace == :fast { 15s } else { 1m }
    await sleep(day / pulses_per_day)
    keeper.pulse()
  }
}

task follow_visibility {
  loop {
    await Window.wait_for(["visibilitychange"])
    @is_in_sight = Window.is_visible()
  }
}
