// The stencils that were cut by hand. They're kept apart from the saved bench, which has only a few
// megabytes and is written every few seconds.
import json { Json }
import page
import storage
import ../rules/patterns { Pattern }
import ../rules/stencil { Stencil }

// Later ones have higher numbers, whatever the device's clock has done.
pub data Kept { key id: Text, number: Int, stencil: Stencil }
pub Kept is Json

// This is private, so that no other file can change a kept stencil.
live records = storage.records<Kept>("drawer")

pub live newest_first = @records.all.values().sorted_by(kept => -kept.number)

// The records take a moment to read and to write. Until they've stored a sheet, it's saved with the
// bench, beside the one that replaced it. It has its id already, so that two tabs file it as one.
pub var unfiled = Map<Text, Stencil>()

// Takes a sheet that's leaving the dish, unless it's just a pattern, of which Blank is one.
pub fn keep(sheet: Stencil) {
  if not Pattern.all.any(pattern => pattern.stencil() == sheet) { @unfiled[page.uuid()] = sheet }
}

pub fn restore(saved_unfiled: Map<Text, Stencil>) { @unfiled = saved_unfiled }

pub fn throw_away(kept: Kept) {
  @unfiled.retain((_, sheet) => sheet != kept.stencil)
  @records.remove(kept.id)
}

fn holds(sheet: Stencil) -> Bool { @newest_first.any(kept => kept.stencil == sheet) }

task file_sheets {
  run while not @records.is_loading
  restart on @unfiled

  for id, sheet in @unfiled {
    if holds(sheet) { continue }
    number = (@newest_first.first()?.number else 0) + 1
    @records.set(id, Kept { id, number, stencil: sheet })
  }

  await until @records.is_saved
  @unfiled.retain((_, sheet) => not holds(sheet))
}

// Changes that couldn't be stored are only tried again along with another, so this makes one.
task keep_trying_to_save {
  run while @records.has_failed

  loop {
    await sleep(10s)
    kept = @newest_first.first() else continue
    @records.set(kept.id, kept)
  }
}
