// The dish's time. While it's watched, a day goes by in a minute.
import json { Json }
import ../rules/dish { pulses_per_day, pulses_per_hour }
import ./keeper
import ./paper

pub table Pace | label: Str {
  paused       | "Pause"
  steady       | "A day a minute"
  fast         | "Four days a minute"
}

pub Pace is Json

pub var pace = Pace.steady

// A hungry mold dozes, so that it can't starve unnoticed. Once roused, it stays up until this
// pulse.
var awake_until = 0
pub live is_dozing = keeper.mood == :hungry and keeper.dish.pulses >= @awake_until

var is_in_sight = Window.is_visible()

pub live is_running = @is_in_sight
  and @pace != :paused
  and paper.stage == :lifted
  and keeper.mood != :absent
  and not @is_dozing

pub fn set_pace(next: Pace) { @pace = next }

pub fn start_over() {
  @pace = :steady
  @awake_until = 0
}

pub fn rouse(hours: Int) {
  @awake_until = max(@awake_until, keeper.dish.pulses + hours * pulses_per_hour)
}

task keep_pulsing {
  run while @is_running

  loop {
    day = if @pace == :fast { 15s } else { 1m }
    await sleep(day / pulses_per_day)
    keeper.pulse()
  }
}

task follow_visibility {
  loop {
    await Window.wait_for(["visibilitychange"])
    @is_in_sight = Window.is_visible()
  }
}
