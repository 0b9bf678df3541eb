// The dish that's on the bench, and everything that changes it.
import ../rules/dish { Dish, pulses_per_day }
import ../rules/eyelets { count_eyelets }
import ../rules/geometry { Point, Segment }
import ../rules/lace { Lace, eyelets_to_lift }
import ../rules/mesh { Site }
import ../rules/mood { mood_of }
import ../rules/networks { largest_network }
import ../rules/tin { Tin }
import ./album
import ./timelapse

pub var dish = clean_dish()
pub var tin = Tin()
pub live mood = mood_of(@dish)

// A change in this has the crumbs repainted. It's for when they may have moved, though none were
// served or eaten, and its value means nothing.
pub var crumb_repaint_signal = 0

// This seldom changes, so what follows from it isn't worked out again at each pulse.
pub live strands = @dish.silk.widths
pub live has_silk = @strands.any(width => width > 0)
pub live largest_silk_network = largest_network(@strands)
pub live lace_eyelets = count_eyelets(@largest_silk_network)
pub live can_lift = @lace_eyelets >= eyelets_to_lift

fn clean_dish() -> Dish { Dish(u32(Random.below(1 << 32))) }

pub fn restore(saved_dish: Dish, saved_tin: Tin) {
  @dish = saved_dish
  @tin = saved_tin
  @crumb_repaint_signal += 1
}

pub fn pulse() {
  if not timelapse.schedule.advance(edit @dish, @mood) { return }
  if @dish.pulses % pulses_per_day == 0 { album.press(@dish) }
}

pub fn sift(over: Point, openings: [Bool]) {
  served_before = @dish.flour.served
  @dish.sift(over, openings)
  rouse_if_fed(served_before)
}

// A mold that was roused with nothing to eat could starve.
fn rouse_if_fed(served_before: Int) {
  if @dish.flour.served > served_before { timelapse.rouse_for_meal() }
}

pub fn set_mold(at: Point) {
  if @mood != :absent { return }
  timelapse.admit_mold()
  @dish.set_mold(at)
}

pub fn sprinkle(along: Segment) {
  served_before = @dish.flour.served
  @dish.sprinkle(along)
  rouse_if_fed(served_before)
}

pub fn sweep(along: Segment, pile: [Site]) -> List<Site> {
  pushed = @dish.sweep(along, pile)
  if not pushed.is_empty() {
    @crumb_repaint_signal += 1
    timelapse.rouse_for_meal()
  }

  pushed
}

pub fn cut(along: Segment) { @dish.cut(along) }

pub fn aim_lamp(at: Point?) { @dish.ground.lamp = at }

pub fn dry(at: Point) {
  day = @dish.day()
  @tin.dry(edit @dish.mold, at, day)
}

pub fn wake(index: Int, at: Point) {
  timelapse.admit_mold()
  @tin.wake(index, edit @dish.mold, @dish.ground, at)
}

pub fn lift(piece: Lace) { piece.lift_from(edit @dish) }

pub fn wash() {
  is_partway_through_day = @dish.pulses % pulses_per_day > 0
  if is_partway_through_day and @mood != :absent { album.press(@dish) }
  @dish = clean_dish()
  timelapse.start_over()
}
