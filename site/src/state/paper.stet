// The paper stencil, which lies over the dish while it's cut and sifted through.
import extra/undo
import ../rules/geometry { Point }
import ../rules/patterns { Pattern }
import ../rules/sieve
import ../rules/stencil { Cut, Fold, Stencil }
import ./drawer
import ./keeper

pub type Stage = cutting | sifting | lifted

// The paper looks no dustier after this many shakes.
const most_dustings = 400

pub var stage = Stage.cutting
pub var stencil = Pattern.doily.stencil()
pub var fold = Fold.in_six

// The stroke that the knife is in the middle of.
pub var unfinished: Cut? = none

var history = undo.History<Stencil>.new(max_steps: 100)
pub live can_undo = @history.can_undo()

// Where the sieve has been shaken since the paper was laid down, and how many crumbs got through.
pub var dustings: List<Point> = []
pub var crumbs_through = 0

live openings = @stencil.openings()

pub fn lay_down() {
  @dustings = []
  @crumbs_through = 0
  go_to(:cutting)
}

// A visit starts with the paper down if it was left down, or if there's nothing on the dish to see.
pub fn restore(saved: Stencil, was_down: Bool) {
  abandon_cut()
  @stencil = saved
  @history.clear()
  lay_down()
  is_bare = keeper.dish.flour.served == 0 and keeper.mood == :absent and not keeper.has_silk
  if not was_down and not is_bare { go_to(:lifted) }
}

pub fn go_to(next: Stage) {
  finish_cut()
  sift_evenly.stop()
  @stage = next
}

pub fn start_from(chosen: Stencil) {
  drawer.keep(@stencil)
  @history.change(edit @stencil, it => it = copy chosen)
}

pub fn refold(way: Fold) { @fold = way }

pub fn start_cut(at: Point) { @unfinished = Cut(@fold, at) }

pub fn extend_cut(to: Point) {
  if edit @unfinished is some(cut) { cut.extend_to(to) }
}

pub fn finish_cut() {
  cut = @unfinished.take() else return
  @history.change(edit @stencil, it => it.cuts.push(cut))
}

pub fn abandon_cut() { @unfinished = none }

pub fn undo_cut() { @history.undo(edit @stencil) }

pub fn shake_sieve(over: Point) {
  served_before = keeper.dish.flour.served
  keeper.sift(over, @openings)
  @crumbs_through += keeper.dish.flour.served - served_before
  if @dustings.size < most_dustings { @dustings.push(over) }
}

// Sifts over the whole stencil, and then lifts it.
pub action sift_evenly() {
  skip if running

  for index, place in sieve.tour() {
    shake_sieve(place)
    if index % 6 == 5 { await sleep(50ms) }
  }

  await sleep(300ms)
  @stage = :lifted
}
