// The pressed pages, which are kept in the browser and outlast any one dish.
import storage
import ../rules/dish { Dish }
import ../rules/pressing { Pressing }

pub live pages = storage.records<Pressing>("album")

pub live newest_first = @pages.all
  .map((id, page) => (page.pressed_at, page.day, id))
  .sorted()
  .reversed()
  .map(((_, _, id)) => id)

pub fn press(dish: Dish) {
  page = Pressing(dish, Clock.now())
  @pages.set(page.id, page)
}

pub fn tear_out(id: Str) { @pages.remove(id) }

// Changes that couldn't be stored are only tried again along with another, so this makes one.
task keep_trying_to_save {
  run while @pages.has_failed

  loop {
    await sleep(10s)
    id = @newest_first.first() else continue
    @pages.set(id, @pages.all[id])
  }
}
