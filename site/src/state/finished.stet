// Finished lace, which outlasts any one dish. Like the drawer's stencils, it's kept in records of
// its own, and is saved with the bench until those have stored it.
import page
import storage
import ../rules/lace { Lace }
import ./keeper
import ./lifting
import ./saving

// This is private, so that no other file can change a finished piece.
live records = storage.records<Lace>("finished")
pub live is_loading = @records.is_loading

pub var unfiled = Map<Text, Lace>()

// The number of the last piece that has left this bench's dish.
pub var last_lifted = 0

pub live pieces = merged(@unfiled, @records.all)

pub live newest_first =
  @pieces.map((id, lace) => (lace.number, id)).sorted().reversed().map(((_, id)) => id)

// If a piece is in both, it may have been renamed since it was filed.
fn merged(take waiting: Map<Text, Lace>, filed: Map<Text, Lace>) -> Map<Text, Lace> {
  for id, lace in filed { waiting[id] = lace }
  waiting
}

pub fn restore(saved_unfiled: Map<Text, Lace>, saved_last_lifted: Int) {
  @unfiled = saved_unfiled
  @last_lifted = saved_last_lifted
  take_off_the_dish()
}

// Lace leaves the dish only once it has been stored as finished. If it can't be, this returns false
// and changes nothing.
pub fn lift(typed_name: Str) -> Bool {
  lace = Lace.on(keeper.dish, @last_lifted + 1, typed_name, Clock.now()) else return false
  id = page.uuid()
  @unfiled[id] = lace
  is_stored = saving.save()
  if is_stored { take_off_the_dish() } else { _ = @unfiled.swap_remove(id) }
  saving.save()
  is_stored
}

// Any piece that's later than the last to leave the dish is still lying on it.
fn take_off_the_dish() {
  for id in reverse @newest_first {
    lace = @pieces[id]
    if lace.number <= @last_lifted { continue }
    lifting.stop_asking()
    keeper.lift(lace)
    @last_lifted = lace.number
  }
}

// A browser that's killed can keep a record, and lose the save in which that lace left the dish.
task follow_records {
  restart on @newest_first

  take_off_the_dish()
}

pub fn rename(id: Str, typed_name: Str) {
  if edit @unfiled.get(id) is some(lace) { lace.rename(typed_name) }
  @records.change(id, lace => lace.rename(typed_name))
}

pub fn throw_away(id: Str) {
  _ = @unfiled.swap_remove(id)
  @records.remove(id)
}

task file_lace {
  run while not @records.is_loading and not saving.is_tended_elsewhere
  restart on @unfiled

  for id, lace in @unfiled {
    if not @records.all.has(id) { @records.set(id, lace) }
  }

  await until @records.is_saved
  @unfiled.retain((id, _) => not @records.all.has(id))
}

// Changes that couldn't be stored are only tried again along with another, so this makes one.
task keep_trying_to_save {
  run while @records.has_failed

  loop {
    await sleep(10s)
    id = @newest_first.first() else continue
    @records.set(id, @pieces[id])
  }
}
