// The keeper's hand over the dish. A mouse, a finger and the arrow keys all move it.
import widgets/toasts
import ../rules/brush { brush_reach }
import ../rules/dish { pinch_reach, starter_reach }
import ../rules/geometry { Point, Segment }
import ../rules/ground { groove_reach, lamp_radius }
import ../rules/mesh { Site, dish_radius }
import ../rules/refusal { Refusal }
import ../rules/sieve { sieve_radius }
import ../rules/stencil { slit_reach }
import ../rules/tin { filter_radius }
import ./keeper
import ./paper
import ./pointers

const shortest_stroke = 0.6
const wait_for_second_finger = 200ms

pub table Tool | label: Str    | reach: F64 {
  cutter       | "Paper knife" | slit_reach
  sieve        | "Sieve"       | sieve_radius
  blob         | "Blob"        | starter_reach
  crumbs       | "Crumbs"      | pinch_reach
  lamp         | "Lamp"        | lamp_radius
  knife        | "Knife"       | groove_reach
  filter       | "Dry"         | filter_radius
  brush        | "Brush"       | brush_reach
}

var chosen = Tool.crumbs

// The place in the tin of a dried piece that's about to be set down.
pub var waking: Int? = none

pub live tool: Tool = match paper.stage {
  :cutting => :cutter
  :sifting => :sieve
  :lifted => if keeper.mood == :absent or @waking is not none { :blob } else { @chosen }
}

pub var place: Point? = none

// A press belongs to one pointer, and others are ignored until that lets go. It also belongs to one
// tool, and ends when that leaves the hand.
data Press {
  pointer: Int,
  tool: Tool,
  last_used_at: Point,
  // Until the tool starts, these are the places that the press has moved on to.
  path_to_follow: List<Point>? = some([]),
  // This is where the brush has pushed its crumbs to.
  pile: List<Site> = [],
}

var pressing: Press? = none

live is_pinching = pointers.has_second_finger and paper.stage == :lifted

// The tool also changes with the paper and the mold, so this watches it and not the controls.
task end_spoiled_press {
  run while @pressing is some(held) and (held.tool != @tool or @is_pinching)

  @pressing = none
}

fn is_ignored(pointer: Int) -> Bool {
  @is_pinching or (@pressing is some(held) and held.pointer != pointer)
}

pub fn pick_up(next: Tool) {
  @chosen = next
  @waking = none
}

pub fn toggle_waking(index: Int) {
  @waking = if @waking == index { none } else { index }
}

// Sets down the dried piece that's in hand, or else a blob from the jar.
pub fn set_down(at: Point) {
  // A second touch should feed the new mold, and not cut it or dry it again.
  @chosen = :crumbs
  land_blob(at) catch refusal { toasts.show(explanation(refusal)) }
}

// A piece that's refused stays in hand, so that the next touch doesn't take one from the jar.
fn land_blob(at: Point) {
  index = @waking else return keeper.set_mold(at)
  keeper.wake(index, at)
  @waking = none
}

table explanation(refusal: Refusal) -> Str {
  :tin_is_full   => "The tin is full. Wake one of its pieces to make room."
  :no_mold_there => "There's no mold there to dry."
  :off_the_dish  => "That's off the edge of the dish."
  :in_a_groove   => "The mold won't settle in the knife's groove. Touch the dish somewhere else."
  :catching_up   => "The mold has to catch up first. Let its time run, and then set the piece down."
}

pub fn press(at: Point, pointer: Int, is_finger: Bool = false) {
  if is_ignored(pointer) { return }
  @place = at
  @pressing = Press { pointer, tool: @tool, last_used_at: at }
  if is_finger and paper.stage == :lifted { start_unless_pinched() } else { start_tool() }
}

// A cut can't be undone, so a finger does nothing while it may still be half of a pinch.
action start_unless_pinched() {
  restart if running

  await sleep(wait_for_second_finger)
  start_tool()
}

// Uses the tool where the press landed, and wherever it has been since, unless that's done already.
fn start_tool() {
  held = @pressing else return
  path = held.path_to_follow else return
  @pressing = Press { ..held, path_to_follow: none }
  spot = held.last_used_at.within(dish_radius - 1.0)
  match held.tool {
    :cutter => paper.start_cut(spot)
    :blob => set_down(spot)
    :filter => keeper.dry(spot) catch refusal { toasts.show(explanation(refusal)) }
    :sieve | :crumbs | :lamp | :knife | :brush => draw_along(Segment.dot(held.last_used_at))
  }

  for to in path { carry_tool(to) }
}

pub fn move(to: Point, pointer: Int) {
  if is_ignored(pointer) { return }
  @place = to
  if edit @pressing is some(held) and edit held.path_to_follow is some(path) {
    path.push(to)
  } else {
    carry_tool(to)
  }
}

fn carry_tool(to: Point) {
  held = @pressing else return
  if held.tool != @tool { return }

  // The brush follows even the smallest move, so that its crumbs are under it wherever it stops.
  if @tool != :brush and held.last_used_at.distance_to(to) < shortest_stroke { return }
  @pressing = Press { ..held, last_used_at: to }
  draw_along(Segment { from: held.last_used_at, to })
}

fn draw_along(stroke: Segment) {
  match @tool {
    :cutter => paper.extend_cut(stroke.to)
    :crumbs => keeper.sprinkle(stroke)
    :lamp => keeper.aim_lamp(stroke.to.within(dish_radius))
    :knife => keeper.cut(stroke)
    :brush => if edit @pressing is some(held) { held.pile = keeper.sweep(stroke, held.pile) }
    :sieve | :blob | :filter => {}
  }
}

pub fn release(pointer: Int) {
  if is_ignored(pointer) { return }
  start_tool()
  @pressing = none
  paper.finish_cut()
}

// The hand has gone, perhaps because something interrupted it.
pub fn withdraw(pointer: Int) {
  if is_ignored(pointer) { return }
  start_tool()
  let_go()
}

pub fn let_go() {
  @pressing = none
  @place = none
  paper.abandon_cut()
}

task keep_sifting {
  run while paper.stage == :sifting and @pressing?.tool == :sieve

  loop {
    if @place is some(place) { paper.shake_sieve(place) }
    await sleep(40ms)
  }
}
