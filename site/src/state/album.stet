// The pressed pages, which are kept in the browser and outlast any one dish.
import storage
import ../rules/dish { Dish }
import ../rules/pressing { Pressing }

// This is private, so that no other file can remove a page without going through `tear_out`.
live records = storage.records<Pressing>("album", on.outside_change: try_again())
pub live pages = @records.all
pub live is_loading = @records.is_loading

pub live newest_first = @pages
  .map((id, page) => (page.pressed_at, page.day, id))
  .sorted()
  .reversed()
  .map(((_, _, id)) => id)

// Until the records have stored a page, it's saved with the bench. So no save has a dish that's
// past a midnight or a wash, with that page kept nowhere.
pub var unfiled = Map<Text, Pressing>()
pub live has_just_filed = @records.is_saved and not @unfiled.is_empty()

pub fn press(dish: Dish) { file(Pressing(dish, Clock.now())) }

pub fn restore(saved_unfiled: Map<Text, Pressing>) {
  for _, page in saved_unfiled { file(page) }
}

fn file(page: Pressing) {
  @unfiled[page.id] = page
  @records.set(page.id, page)
}

pub fn tear_out(id: Str) {
  _ = @unfiled.swap_remove(id)
  @records.remove(id)
}

pub fn forget_filed_pages() {
  if @has_just_filed { @unfiled.clear() }
}

// Changes that couldn't be stored are only tried again along with another, so this makes one. It's
// done as soon as another tab finds room, or it could put back a page that's then torn out there.
fn try_again() {
  if not @records.has_failed { return }
  id = @newest_first.first() else return
  @records.set(id, @pages[id])
}

task keep_trying_to_save {
  run while @records.has_failed

  loop {
    await sleep(10s)
    try_again()
  }
}
