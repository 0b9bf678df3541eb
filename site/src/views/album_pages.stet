// The album: a plate for each day, and a closer look at one.
import browser
import icons { Icon }
import locale
import extra/zoomable { Zoomable }
import widgets/dialog
import widgets/toasts
import ../paint/pen { fresh_pen }
import ../paint/plate
import ../rules/eyelets { graded }
import ../rules/listing { listing_with, pages_at_a_time }
import ../rules/pressing { Pressing }
import ../state/album

pub view AlbumPages() {
  var start = 0
  var open_id: Text? = none
  live count = album.newest_first.size
  live listed = listing_with(@start, @count)

  // Once the last list has been torn out, a new page mustn't take the reader back to it.
  task stay_on_list {
    restart on @listed.start

    @start = @listed.start
  }

  fn list_from(page: Int) {
    @start = page
    Window.focus("pages")
    Window.scroll("html", 0, 0)
  }

  if album.newest_first.is_empty() and not album.is_loading {
    <div class="blank-album">
      <h2>"Nothing is pressed yet"</h2>
      <p class="hint">
        "Each midnight on the dish, the day's lace is pressed here. That's after a minute of watching."
      </p>
    </div>
  }
  <ul id="pages" class="album" tabindex="-1">
    for id in album.newest_first[@listed.start..@listed.end] {
      page = album.pages.get(id) else continue
      <li>
        <button class="plain mount" on.click={@open_id = id}>
          <Plate page={page} pixels={480} key={page.pressed_at.ms()}/>
          <span class="line">
            <strong>"Day {page.day} "</strong>
            <small>{locale.moment_date(page.pressed_at)}</small>
          </span>
          <span class="caption">{graded(page.eyelets)}</span>
        </button>
      </li>
    }
  </ul>
  if @count > pages_at_a_time {
    <div class="pager">
      <button disabled={@listed.start == 0} on.click={list_from(@listed.start - pages_at_a_time)}>
        "Later pages"
      </button>
      <span role="status">"{@listed.start + 1}–{@listed.end} of {@count}"</span>
      <button disabled={@listed.end == @count} on.click={list_from(@listed.end)}>
        "Earlier pages"
      </button>
    </div>
  }
  if @open_id is some(id) {
    <CloseUp id={id} on.turn={@open_id = value} on.close={@open_id = none}/>
  }
}

view Plate(page: Pressing, pixels: Int) {
  <canvas
    width={pixels}
    height={pixels}
    role="img"
    aria-label="Pressed lace"
    on.mount={plate.paint(fresh_pen(element) else return, page)}
  ></canvas>
}

view CloseUp(id: Str, on.turn: Text, on.close) {
  fn turn_to(index: Int) { on.turn(album.newest_first.get(index) else return) }

  page = album.pages.get(id) else return
  at = album.newest_first.find(id) else return
  count = album.newest_first.size

  <dialog.Dialog class="close-up" aria-label="Day {page.day}" on.close={on.close()}>
    <header>
      <hgroup>
        <h2>"Day {page.day}"</h2>
        <p>"{graded(page.eyelets)} · {page.eaten.with_noun("crumb", "crumbs")} eaten so far"</p>
      </hgroup>
      <button class="ghost icon" aria-label="Close" on.click={on.close()}>
        <Icon name={icons.x}/>
      </button>
    </header>
    <Zoomable label="The lace" index={at} count={count} on.swipe={turn_to(value)}>
      <Plate page={page} pixels={1600} key={id}/>
    </Zoomable>
    <div class="row">
      <button class="icon" aria-label="Later page" disabled={at == 0} on.click={turn_to(at - 1)}>
        <Icon name={icons.chevron_left}/>
      </button>
      <button
        class="icon"
        aria-label="Earlier page"
        disabled={at + 1 == count}
        on.click={turn_to(at + 1)}
      >
        <Icon name={icons.chevron_right}/>
      </button>
      <button class="ghost end" on.click={tear_out(id)}>"Tear out"</button>
      <button class="primary" on.click={await download(page.day)}>"Save picture"</button>
    </div>
  </dialog.Dialog>
}

action tear_out(id: Text) {
  skip if running

  if await dialog.confirm(
    "Tear out this page?",
    detail: "It can't be put back.",
    accept: "Tear it out",
    is_destructive: true,
  ) {
    album.tear_out(id)
  }
}

fn download(day: Int) {
  if await document.element(".close-up canvas").blob("image/png") is some(picture) {
    Files.download(File([picture], "slime-mold-lace-day-{day}.png"))
  } else {
    toasts.show("This browser couldn't make the picture.", kind: :error)
  }
}
