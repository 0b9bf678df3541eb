// A long list of pictures, twenty at a time, and a closer look at one of them.
import browser
import icons { Icon }
import extra/zoomable { Zoomable }
import widgets/dialog
import widgets/toasts
import ../rules/listing { listing_with, entries_at_a_time }

// `ids` are newest first, and `noun` is what one of them is called.
pub view Gallery(ids: [Text], noun: Str, entry: view(Text)) {
  var start = 0
  live count = ids.size
  live listed = listing_with(@start, @count)

  // Once the last list has been emptied, a new entry mustn't take the reader back to it.
  task stay_on_list {
    restart on @listed.start

    @start = @listed.start
  }

  fn list_from(index: Int) {
    @start = index
    Window.focus("gallery")
    Window.scroll("html", 0, 0)
  }

  <ul id="gallery" class="gallery" tabindex="-1">
    for id in ids[@listed.start..@listed.end] { <li>entry(id)</li> }
  </ul>
  if @count > entries_at_a_time {
    <div class="pager">
      <button disabled={@listed.start == 0} on.click={list_from(@listed.start - entries_at_a_time)}>
        "Later {noun}s"
      </button>
      <span role="status">"{@listed.start + 1}–{@listed.end} of {@count}"</span>
      <button disabled={@listed.end == @count} on.click={list_from(@listed.end)}>
        "Earlier {noun}s"
      </button>
    </div>
  }
}

// `picture` is a canvas, which is saved as `file_name`.
pub view CloseUp(
  ids: [Text],
  id: Str,
  noun: Str,
  title: Str,
  detail: Str,
  file_name: Str,
  picture: view(),
  buttons: view(),
  on.turn: Text,
  on.close,
) {
  fn turn_to(index: Int) { on.turn(ids.get(index) else return) }

  at = ids.find(id) else return

  <dialog.Dialog class="close-up" aria-label={title} on.close={on.close()}>
    <header>
      <hgroup><h2>{title}</h2><p>{detail}</p></hgroup>
      <button class="ghost icon" aria-label="Close" on.click={on.close()}>
        <Icon name={icons.x}/>
      </button>
    </header>
    <Zoomable label="The lace" index={at} count={ids.size} on.swipe={turn_to(value)}>
      picture()
    </Zoomable>
    <div class="row">
      <button class="icon" aria-label="Later {noun}" disabled={at == 0} on.click={turn_to(at - 1)}>
        <Icon name={icons.chevron_left}/>
      </button>
      <button
        class="icon"
        aria-label="Earlier {noun}"
        disabled={at + 1 == ids.size}
        on.click={turn_to(at + 1)}
      >
        <Icon name={icons.chevron_right}/>
      </button>
      buttons()
      <button class="primary" on.click={await download(file_name)}>"Save picture"</button>
    </div>
  </dialog.Dialog>
}

fn download(file_name: Text) {
  if await document.element(".close-up canvas").blob("image/png") is some(picture) {
    Files.download(File([picture], file_name))
  } else {
    toasts.show("This browser couldn't make the picture.", kind: :error)
  }
}
