// The keeper's hand over the dish. A mouse, a finger and the arrow keys all move it.
import ../rules/geometry { Point }
import ../rules/mesh { dish_radius }
import ./paper

pub var place: Point? = none

// The pointer that's pressing, if any. Others are ignored until it lets go.
var pressing: Int? = none

pub fn press(at: Point, pointer: Int) {
  if @pressing is not none or at.length() > dish_radius + 2.0 { return }
  @place = at
  @pressing = pointer
  paper.start_cut(at)
}

pub fn move(to: Point, pointer: Int) {
  if @pressing is some(other) and other != pointer { return }
  @place = to
  if @pressing is not none { paper.extend_cut(to) }
}

pub fn release(pointer: Int) {
  if @pressing != pointer { return }
  @pressing = none
  paper.finish_cut()
}

// The hand has gone, perhaps because something interrupted it.
pub fn withdraw(pointer: Int) {
  if @pressing is some(other) and other != pointer { return }
  @pressing = none
  @place = none
  paper.abandon_cut()
}
