// The keeper's hand over the dish. A mouse, a finger and the arrow keys all move it.
import ../rules/dish { starter_reach }
import ../rules/geometry { Point }
import ../rules/mesh { dish_radius }
import ../rules/sieve { sieve_radius }
import ../rules/stencil { slit_reach }
import ./keeper
import ./paper

pub table Tool | reach: F64 {
  cutter       | slit_reach
  sieve        | sieve_radius
  jar          | starter_reach
}

pub live tool: Tool = match paper.stage {
  :cutting => :cutter
  :sifting => :sieve
  :lifted => :jar
}

pub var place: Point? = none

// A press belongs to one pointer, and others are ignored until that lets go. It also belongs to one
// tool, so that it can't carry on with another that has taken its place.
data Press { pointer: Int, tool: Tool }

var pressing: Press? = none
live tool_in_use: Tool? = if @pressing?.tool == @tool { @tool } else { none }

fn is_busy_with_another(pointer: Int) -> Bool {
  @pressing is some(held) and held.pointer != pointer
}

pub fn press(at: Point, pointer: Int) {
  if is_busy_with_another(pointer) { return }
  @place = at
  @pressing = Press { pointer, tool: @tool }
  spot = at.within(dish_radius - 1.0)
  match @tool {
    :cutter => paper.start_cut(spot)
    :sieve => {}
    :jar => keeper.set_mold(spot)
  }
}

pub fn move(to: Point, pointer: Int) {
  if is_busy_with_another(pointer) { return }
  @place = to
  if @tool_in_use == :cutter { paper.extend_cut(to) }
}

pub fn release(pointer: Int) {
  if is_busy_with_another(pointer) { return }
  @pressing = none
  paper.finish_cut()
}

// The hand has gone, perhaps because something interrupted it.
pub fn withdraw(pointer: Int) {
  if is_busy_with_another(pointer) { return }
  @pressing = none
  @place = none
  paper.abandon_cut()
}

task keep_sifting {
  run while @tool_in_use == :sieve

  loop {
    if @place is some(place) { paper.shake_sieve(place) }
    await sleep(40ms)
  }
}
