// The album: a plate for each day, and a closer look at one.
import browser
import locale
import widgets/dialog
import ../paint/pen { fresh_pen }
import ../paint/plate
import ../rules/eyelets { graded }
import ../rules/pressing { Pressing }
import ../state/album
import ./gallery { CloseUp, Gallery }

pub view AlbumPages() {
  var open_id: Text? = none

  if album.newest_first.is_empty() and not album.is_loading {
    <div class="blank-gallery">
      <h2>"Nothing is pressed yet"</h2>
      <p class="hint">
        "Each midnight on the dish, the day's lace is pressed here. That's after a minute of watching."
      </p>
    </div>
  }
  <Gallery ids={album.newest_first} noun="page">
    view entry(id) {
      page = album.pages.get(id) else return
      <button class="plain mount" on.click={@open_id = id}>
        <Plate page={page} pixels={480} key={page.pressed_at.ms()}/>
        <span class="line">
          <strong>"Day {page.day} "</strong>
          <small>{locale.moment_date(page.pressed_at)}</small>
        </span>
        <span class="caption">{graded(page.eyelets)}</span>
      </button>
    }
  </Gallery>
  if @open_id is some(id) and album.pages.get(id) is some(page) {
    <CloseUp
      ids={album.newest_first}
      id={id}
      noun="page"
      title="Day {page.day}"
      detail="{graded(page.eyelets)} · {page.eaten.with_noun("crumb", "crumbs")} eaten so far"
      file_name="slime-mold-lace-day-{page.day}.png"
      on.turn={@open_id = value}
      on.close={@open_id = none}
    >
      view picture() { <Plate page={page} pixels={1600} key={id}/> }
      view buttons() {
        <button class="ghost end" on.click={tear_out(id)}>"Tear out"</button>
      }
    </CloseUp>
  }
}

view Plate(page: Pressing, pixels: Int) {
  <canvas
    width={pixels}
    height={pixels}
    role="img"
    aria-label="Pressed lace"
    on.mount={plate.paint_page(fresh_pen(element) else return, page)}
  ></canvas>
}

action tear_out(id: Text) {
  skip if running

  if await dialog.confirm(
    "Tear out this page?",
    detail: "It can't be put back.",
    accept: "Tear it out",
    is_destructive: true,
  ) {
    album.tear_out(id)
  }
}
