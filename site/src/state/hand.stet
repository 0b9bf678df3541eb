// The keeper's hand over the dish, and the life of a press: when it starts, where it takes its
// tool, and how it ends. A mouse, a finger and the arrow keys all move the hand.
import ../rules/geometry { Point, Segment }
import ./paper
import ./pointers
import ./tools { Tool }
import ./toolwork

const wait_for_second_finger = 200ms

pub var place: Point? = none

// A press belongs to one pointer, and others are ignored until it ends. It also belongs to one
// tool.
data Press { pointer: Int, tool: Tool, phase: Phase }

// A press that's waiting hasn't used its tool yet, and remembers where it has been since it landed.
type Phase = waiting(landed_at: Point, path: List<Point>) | working(last_used_at: Point)

var current: Press? = none

live is_pinching = pointers.has_second_finger and paper.stage == :lifted

// The tool also changes with the paper and the mold, so this watches it and not the controls.
live is_spoiled = @current is some(held) and (held.tool != tools.in_hand or @is_pinching)

fn is_ignored(pointer: Int) -> Bool {
  @is_pinching or (@current is some(held) and held.pointer != pointer)
}

pub fn press_by(event: PointerEvent, at: Point) {
  if event.button != 0 or pointers.repeats_button_click(event) { return }
  press(at, event.id, is_finger: event.touch)
}

pub fn press(at: Point, pointer: Int, is_finger: Bool = false) {
  if is_ignored(pointer) { return }
  @place = at
  @current = Press { pointer, tool: tools.in_hand, phase: :waiting(at, []) }
  if is_finger and paper.stage == :lifted { start_unless_pinched() } else { start_work() }
}

// A cut can't be undone, so a finger does nothing while it may still be half of a pinch.
action start_unless_pinched() {
  restart if running

  await sleep(wait_for_second_finger)
  start_work()
}

// If the press is waiting, this uses its tool where it landed and wherever it has been since.
fn start_work() {
  held = @current else return
  :waiting(landed_at, path) = held.phase else return
  @current = Press { ..held, phase: :working(landed_at) }
  toolwork.apply(held.tool, :touch, Segment.dot(landed_at))
  for to in path { carry_to(to) }
}

pub fn move_by(event: PointerEvent, to: Point) {
  // There's no pointerup until the last of a mouse's buttons is let go.
  if pointers.is_main_button_up(event) { finish_press(event.id) }
  move(to, event.id)
}

pub fn move(to: Point, pointer: Int) {
  if is_ignored(pointer) { return }
  @place = to
  carry_to(to)
}

fn carry_to(to: Point) {
  // A press can spoil itself partway along a path, as by scraping off the last of the mold, and
  // `end_spoiled_press` only runs once that's all over.
  if @is_spoiled { return }
  edit held = @current else return
  match edit held.phase {
    :waiting(_, path) => path.push(to)
    :working(last_used_at) => {
      if last_used_at.distance_to(to) < held.tool.shortest_drag { return }
      stroke = Segment { from: last_used_at, to }
      last_used_at = to
      toolwork.apply(held.tool, :drag, stroke)
    }
  }
}

task keep_working_at_rest {
  run while @current?.tool is some(tool) and tool.works_at_rest

  loop {
    if @place is some(place) { toolwork.apply(tool, :rest, Segment.dot(place)) }
    await sleep(40ms)
  }
}

// The pointer was let go. A waiting press does its work, and a cut in the paper is kept.
pub fn finish_press(pointer: Int) {
  if is_ignored(pointer) { return }
  start_work()
  @current = none
  paper.finish_cut()
}

// The pointer has left the dish, or was interrupted. A waiting press still does its work, but a cut
// in the paper is dropped.
pub fn lose_pointer(pointer: Int) {
  if is_ignored(pointer) { return }
  start_work()
  cancel_press()
}

// Takes the hand off the dish, whichever pointer has it. Nothing that was left to do is done.
pub fn cancel_press() {
  @current = none
  @place = none
  paper.abandon_cut()
}

// Otherwise it would go on once its tool was back in hand, or the second finger had lifted.
task end_spoiled_press {
  run while @is_spoiled

  @current = none
}
