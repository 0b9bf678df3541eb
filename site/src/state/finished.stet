// Finished lace, which is kept in the browser and outlasts any one dish.
import page
import storage
import ../rules/lace { Lace }
import ./filing
import ./keeper
import ./lifting
import ./saving
import ./tending

// This is private, so that no other file can change a finished piece.
live records = storage.records<Lace>("finished")
pub live is_loading = @records.is_loading

// A piece that the records have may have been renamed since, so it waits until they've been read,
// and never replaces theirs. Nor is it filed while another tab, which could throw it away, tends
// the dish.
live tray = filing.tray<Lace, Lace>(
  @records,
  may_file: not @records.is_loading and not tending.is_elsewhere,
  record_for: (id, lace) => if @records.all.has(id) { none } else { lace },
  newest: () => @records.all.keys().max_by(id => @records.all[id].number),
)

pub live unfiled = @tray.unfiled

// The number of the last piece that has left this bench's dish.
pub var last_lifted = 0

pub live pieces = merged(@unfiled, @records.all)

pub live newest_first =
  @pieces.map((id, lace) => (lace.number, id)).sorted().reversed().map(((_, id)) => id)

// If a piece is in both, it may have been renamed since it was filed.
fn merged(take waiting: Map<Text, Lace>, filed: Map<Text, Lace>) -> Map<Text, Lace> {
  for id, lace in filed { waiting[id] = lace }
  waiting
}

pub fn restore(saved_unfiled: Map<Text, Lace>, saved_last_lifted: Int) {
  @tray.restore(saved_unfiled)
  @last_lifted = saved_last_lifted
  take_off_the_dish()
}

// Lace leaves the dish only once it has been stored as finished. If it can't be, this returns false
// and changes nothing.
pub fn lift(typed_name: Str) -> Bool {
  lace = Lace.on(keeper.dish, @last_lifted + 1, typed_name, Clock.now()) else return false
  id = page.uuid()
  @tray.add(id, lace)

  // The first save finds out whether there's room for the piece, while its silk is still safe.
  is_stored = saving.save()
  if is_stored { take_off_the_dish() } else { @tray.remove(id) }

  // The second has the dish without that silk. Or it takes the piece back, since the bench's slot
  // keeps even a value that it couldn't store.
  saving.save()
  is_stored
}

// Any piece that's later than the last to leave the dish is still lying on it.
fn take_off_the_dish() {
  for id in reverse @newest_first {
    lace = @pieces[id]
    if lace.number <= @last_lifted { continue }
    lifting.stop_asking()
    keeper.lift(lace)
    @last_lifted = lace.number
  }
}

// A browser that's killed can keep a record, and lose the save in which that lace left the dish.
task follow_records {
  restart on @newest_first

  take_off_the_dish()
}

pub fn rename(id: Str, typed_name: Str) {
  @tray.change(id, lace => lace.rename(typed_name))
  @records.change(id, lace => lace.rename(typed_name))
}

pub fn throw_away(id: Str) {
  @tray.remove(id)
  @records.remove(id)
}
