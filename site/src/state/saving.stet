// Keeps the dish from one visit to the next, and passes it from one tab to another.
import json { Json }
import storage
import widgets/toasts
import ../rules/dish { Dish }
import ../rules/lace { Lace }
import ../rules/pressing { Pressing }
import ../rules/schedule { Schedule }
import ../rules/stencil { Stencil }
import ../rules/tin { Tin }
import ./album
import ./drawer
import ./finished
import ./keeper
import ./lifting
import ./paper
import ./tending
import ./timelapse
import ./tools

// The tin is saved with the dish, so that a dried piece is never in both of them, or in neither.
data Bench {
  dish: Dish,
  tin: Tin,
  stencil: Stencil,
  schedule: Schedule,
  is_under_paper: Bool = false,
  unfiled_stencils: Map<Text, Stencil> = Map(),
  unfiled_lace: Map<Text, Lace> = Map(),
  last_lace_lifted: Int = 0,
  is_asking_to_lift: Bool = false,
  unfiled_pages: Map<Text, Pressing> = Map(),
}

Bench is Json

data Saved { bench: Bench? = none, seen_at: Moment = Moment.epoch(), tab_id: Int = 0 }
Saved is Json { is_saved = true }

// This makes one tab's save differ from another's, which it must for the other to hear of it.
var tab_id = Random.below(1 << 48)

live slot = storage.slot("bench", Saved {}, on.outside_change: tending.stand_aside())

// Saving at once is what tells any other tab to stand aside.
pub fn take_over() {
  // This comes first, since a tab that stands aside counts no time away.
  tending.resume()
  lifting.stop_asking()
  saved = @slot.value
  if saved.bench is some(bench) {
    keeper.restore(bench.dish, bench.tin)
    finished.restore(bench.unfiled_lace, bench.last_lace_lifted)
    paper.restore(bench.stencil, bench.is_under_paper)
    drawer.restore(bench.unfiled_stencils)
    album.restore(bench.unfiled_pages)

    // No time has passed if the tab that saved this was still asking its question.
    seen_at = if bench.is_asking_to_lift { Clock.now() } else { saved.seen_at }
    timelapse.restore(bench.schedule, seen_at)
    tools.pick_up(:crumbs)
  }

  save()
}

fn current_bench() -> Bench {
  Bench {
    dish: keeper.dish,
    tin: keeper.tin,
    stencil: paper.stencil,
    schedule: timelapse.schedule,
    is_under_paper: paper.stage != :lifted,
    unfiled_stencils: drawer.unfiled,
    unfiled_lace: finished.unfiled,
    last_lace_lifted: finished.last_lifted,
    is_asking_to_lift: lifting.is_asking,
    unfiled_pages: album.unfiled,
  }
}

// Returns whether the bench was stored.
pub fn save() -> ignorable Bool {
  // A tab that the browser had frozen may not have heard of another's save.
  @slot.read_again()
  if tending.is_elsewhere { return false }
  @slot.set(Saved { bench: current_bench(), seen_at: timelapse.seen_at, tab_id: @tab_id })
  not @slot.has_failed
}

fn save_changes() {
  // A slot keeps the value that it was given, even if it couldn't store it.
  if @slot.has_failed or @slot.value.bench != current_bench() { save() }
}

task keep_saving {
  if @slot.is_unreadable {
    toasts.show(
      "The saved dish couldn't be read, so this is a clean one.",
      kind: :warning,
      duration: 0s,
    )
  }

  take_over()
  loop {
    await sleep(3s)
    await until timelapse.is_in_sight
    save_changes()
  }
}

// Another window can take over at any moment. It would grow the lost pulses again, but it couldn't
// repeat what the keeper had done.
task save_each_deed {
  loop {
    await Window.wait_for(["click", "keyup", "pointerup"])
    await until not paper.sift_evenly.running
    save_changes()
  }
}

task save_on_leaving {
  loop {
    await Window.wait_for(["visibilitychange", "pagehide"])
    save()
  }
}
