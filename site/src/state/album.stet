// The pressed pages, which are kept in the browser and outlast any one dish.
import storage
import ../rules/dish { Dish }
import ../rules/pressing { Pressing }
import ./filing
import ./saving

// This is private, so that no other file can remove a page without going through `tear_out`. A
// failed save is tried again as soon as another tab finds room, since a later try could put back a
// page that had been torn out there.
live records = storage.records<Pressing>("album", on.outside_change: @tray.try_again())
pub live pages = @records.all
pub live is_loading = @records.is_loading

pub live newest_first = @pages
  .map((id, page) => (page.pressed_at, page.day, id))
  .sorted()
  .reversed()
  .map(((_, _, id)) => id)

// A page never waits to be filed, and replaces any from when that day was lived before. Once it's
// filed it's taken out of the saved bench at once, or it could come back after it's torn out.
live tray = filing.tray<Pressing, Pressing>(
  @records,
  may_file: true,
  record_for: (_, page) => page,
  newest: () => @newest_first.first(),
  on.filed: saving.save(),
)

// These are saved with the bench, so no save has a dish that's past a midnight or a wash with that
// page kept nowhere.
pub live unfiled = @tray.unfiled

pub fn press(dish: Dish) {
  page = Pressing(dish, Clock.now())
  @tray.add(page.id, page)
}

// A page goes only when it's torn out, so this keeps any that are in the tray already.
pub fn restore(saved_unfiled: Map<Text, Pressing>) {
  for id, page in saved_unfiled { @tray.add(id, page) }
}

pub fn tear_out(id: Str) {
  @tray.remove(id)
  @records.remove(id)
}
