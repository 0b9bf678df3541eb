// The stencils that were cut by hand. They're kept apart from the saved bench, which has only a few
// megabytes and is written every few seconds.
import json { Json }
import page
import storage
import ../rules/patterns { Pattern }
import ../rules/stencil { Stencil }

// Later ones have higher numbers, whatever the device's clock has done.
pub data Kept { key id: Text, number: Int, stencil: Stencil }
pub Kept is Json

// This is private, so that no other file can change a kept stencil.
live records = storage.records<Kept>("drawer")

pub live newest_first = @records.all.values().sorted_by(kept => -kept.number)

// Takes a sheet that's leaving the dish, unless one like it can be chosen already.
pub fn keep(sheet: Stencil) {
  if Pattern.all.any(pattern => pattern.stencil() == sheet) { return }
  if @newest_first.any(kept => kept.stencil == sheet) { return }
  kept = Kept { id: page.uuid(), number: (@newest_first.first()?.number else 0) + 1, stencil: sheet }
  @records.set(kept.id, kept)
}

pub fn throw_away(id: Str) { @records.remove(id) }
