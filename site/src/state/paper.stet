// The paper stencil, which lies over the dish while it's cut and sifted through.
import extra/undo
import ../rules/geometry { Point }
import ../rules/patterns { Pattern }
import ../rules/stencil { Cut, Fold, Stencil }

pub var stencil = Pattern.doily.stencil()
pub var fold = Fold.in_six

// The stroke that the knife is in the middle of.
pub var unfinished: Cut? = none

var history = undo.History<Stencil>.new(max_steps: 100)
pub live can_undo = @history.can_undo()

pub fn start_from(pattern: Pattern) { @history.change(edit @stencil, it => it = pattern.stencil()) }

pub fn refold(way: Fold) { @fold = way }

pub fn start_cut(at: Point) { @unfinished = Cut(@fold, at) }

pub fn extend_cut(to: Point) {
  if edit @unfinished is some(cut) { cut.extend_to(to) }
}

pub fn finish_cut() {
  cut = @unfinished.take() else return
  @history.change(edit @stencil, it => it.cuts.push(cut))
}

pub fn abandon_cut() { @unfinished = none }

pub fn undo_cut() { @history.undo(edit @stencil) }
