// The one way in which album pages, stencils and finished lace are kept.
//
// Each kind has records of its own, since the saved bench has only a few megabytes and is written
// every few seconds. But records take a moment to write, and may find no room. So a new thing first
// goes in a tray, which is saved with the bench, and stays there until its records have stored it.
import json { Json }
import storage

// The kinds differ in when they `may_file`, and in the `record_for` a thing, which is none if the
// records have it already. `newest` gives the id of the record that's written again after a
// failure. `on.filed` runs once things have left the tray for the records.
pub helper tray<Thing: Copy + Owned, Record: Json + Copy + Owned>(
  records: storage.records<Record>,
  may_file: Bool,
  record_for: fn(Str, Thing) -> Record?,
  newest: fn() -> Text?,
  on.filed,
) {
  pub var unfiled = Map<Text, Thing>()

  // The ids of those that haven't been handed to the records yet.
  var arrivals = List<Text>()

  pub fn add(id: Str, thing: Thing) {
    @unfiled[id] = thing
    @arrivals.push(id)
    file.restart()
  }

  pub fn change(id: Str, make_change: fn(edit Thing)) {
    if edit @unfiled.get(id) is some(thing) { make_change(edit thing) }
  }

  pub fn remove(id: Str) { _ = @unfiled.swap_remove(id) }

  pub fn restore(saved: Map<Text, Thing>) {
    @unfiled = saved
    @arrivals = saved.keys()
    file.restart()
  }

  task file {
    run while may_file and not @unfiled.is_empty()

    for id in @arrivals {
      thing = @unfiled.get(id) else continue
      if record_for(id, thing) is some(record) { records.set(id, record) }
    }

    @arrivals.clear()
    await until records.is_saved
    @unfiled.retain((id, _) => @arrivals.has(id))
    on.filed()
  }

  // Changes that couldn't be stored are only tried again along with another, so this makes one.
  pub fn try_again() {
    if not records.has_failed { return }
    id = newest() else return
    records.set(id, records.all.get(id) else return)
  }

  task keep_trying {
    run while records.has_failed

    loop {
      await sleep(10s)
      try_again()
    }
  }
}
