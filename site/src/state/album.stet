// The pressed pages, which are kept in the browser and outlast any one dish.
import storage
import ../rules/dish { Dish }
import ../rules/pressing { Pressing }

// This is private, so that no other file can remove a page without going through `tear_out`.
live records = storage.records<Pressing>("album")
pub live pages = @records.all
pub live is_loading = @records.is_loading

pub live newest_first = @pages
  .map((id, page) => (page.pressed_at, page.day, id))
  .sorted()
  .reversed()
  .map(((_, _, id)) => id)

pub fn press(dish: Dish) {
  page = Pressing(dish, Clock.now())
  @records.set(page.id, page)
}

pub fn tear_out(id: Str) { @records.remove(id) }

// Changes that couldn't be stored are only tried again along with another, so this makes one.
task keep_trying_to_save {
  run while @records.has_failed

  loop {
    await sleep(10s)
    id = @newest_first.first() else continue
    @records.set(id, @pages[id])
  }
}
