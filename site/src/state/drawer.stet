// The stencils that were cut by hand, which are kept in the browser and outlast any one dish.
import json { Json }
import page
import storage
import ../rules/patterns { Pattern }
import ../rules/stencil { Stencil }
import ./filing

// Later ones have higher numbers, whatever the device's clock has done.
pub data Kept { key id: Text, number: Int, stencil: Stencil }
pub Kept is Json

// This is private, so that no other file can change a kept stencil.
live records = storage.records<Kept>("drawer")

pub live newest_first = @records.all.values().sorted_by(kept => -kept.number)

// A sheet waits until the records have been read, since they give it its number, and may have it
// already.
live tray = filing.tray<Stencil, Kept>(
  @records,
  may_file: not @records.is_loading,
  record_for: (id, sheet) => record_for(id, sheet),
  newest: () => @newest_first.first()?.id,
)

pub live unfiled = @tray.unfiled

fn record_for(id: Str, sheet: Stencil) -> Kept? {
  if @newest_first.any(kept => kept.stencil == sheet) { return none }
  Kept { id, number: (@newest_first.first()?.number else 0) + 1, stencil: sheet }
}

// Takes a sheet that's leaving the dish, unless it's just a pattern, of which Blank is one. It gets
// its id now, so that two tabs file it as one.
pub fn keep(sheet: Stencil) {
  if not Pattern.all.any(pattern => pattern.stencil() == sheet) { @tray.add(page.uuid(), sheet) }
}

pub fn restore(saved_unfiled: Map<Text, Stencil>) { @tray.restore(saved_unfiled) }

// The same sheet may be in the tray under other ids.
pub fn throw_away(kept: Kept) {
  for id, sheet in @unfiled {
    if sheet == kept.stencil { @tray.remove(id) }
  }

  @records.remove(kept.id)
}
