// The pressed pages, which are kept in the browser and outlast any one dish.
import storage
import ../rules/dish { Dish }
import ../rules/pressing { Pressing }

pub live pages = storage.records<Pressing>("album")

pub live newest_first = @pages.all
  .map((id, page) => (page.pressed_at, page.day, id))
  .sorted()
  .reversed()
  .map(((_, _, id)) => id)

pub fn press(dish: Dish) {
  page = Pressing(dish, Clock.now())
  @pages.set(page.id, page)
}

pub fn tear_out(id: Str) { @pages.remove(id) }
