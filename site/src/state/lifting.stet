// The question that's asked before lace is lifted. No time passes on the dish while it's open.
import widgets/toasts
import ./finished
import ./hand
import ./saving
import ./tending
import ./timelapse

pub var is_asking = false

pub fn ask() {
  // A finger that's still down mustn't go on cutting the lace that's shown.
  hand.cancel_press()
  @is_asking = true
}

pub fn stop_asking() {
  if not @is_asking { return }

  // Time that was spent hidden or asleep is written off while the question still holds it.
  timelapse.count_absence()
  @is_asking = false
}

pub fn agree(typed_name: Str) {
  if not @is_asking { return }
  stop_asking()
  if finished.lift(typed_name) {
    toasts.show("Your lace is mounted under “Finished”.")
  } else if not tending.is_elsewhere {
    toasts.show(
      "The browser has no room to keep your lace, so it's still on the dish.",
      kind: :error,
    )
  }
}

// The question goes with the page, so the time away counts from now.
task cancel_on_leaving {
  run while @is_asking

  await Window.wait_for(["pagehide"])
  stop_asking()
  saving.save()
}
