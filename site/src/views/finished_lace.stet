// The lace that has been lifted, each piece in its frame, and a closer look at one.
import browser
import locale
import widgets/dialog
import ../paint/pen { fresh_pen }
import ../paint/plate
import ../rules/eyelets { graded }
import ../rules/lace { Lace, eyelets_to_lift }
import ../state/finished
import ./gallery { CloseUp, Gallery }
import ./naming { NameDialog }

pub view FinishedLace() {
  var open_id: Text? = none

  if finished.newest_first.is_empty() and not finished.is_loading {
    <div class="blank-gallery">
      <h2>"Nothing is finished yet"</h2>
      <p class="hint">
        "Veins that last two midnights leave silk. Once yours has {eyelets_to_lift} eyelets, choose “Lift the lace” beside the dish, and it's framed here."
      </p>
    </div>
  }
  <Gallery ids={finished.newest_first} noun="piece">
    view entry(id) {
      lace = finished.pieces.get(id) else return
      <button class="plain frame" on.click={@open_id = id}>
        <LacePicture widths={lace.strands.all_widths()} pixels={480}/>
        <strong>"{lace.name} "</strong>
        <span class="caption">"{graded(lace.eyelets)} "</span>
        <small>{day_and_date(lace)}</small>
      </button>
    }
  </Gallery>
  if @open_id is some(id) and finished.pieces.get(id) is some(lace) {
    <CloserLook id={id} lace={lace} on.turn={@open_id = value} on.close={@open_id = none}/>
  }
}

fn day_and_date(lace: Lace) -> Text { "Day {lace.day} · {locale.moment_date(lace.lifted_at)}" }

view CloserLook(id: Str, lace: Lace, on.turn: Text, on.close) {
  var is_renaming = false

  fn rename(name: Str) {
    finished.rename(id, name)
    @is_renaming = false
  }

  <CloseUp
    ids={finished.newest_first}
    id={id}
    noun="piece"
    title={lace.name}
    detail="{graded(lace.eyelets)} · {day_and_date(lace)}"
    file_name="slime-mold-lace-{lace.name}.png"
    on.turn={on.turn(value)}
    on.close={on.close()}
  >
    view picture() {
      <LacePicture widths={lace.strands.all_widths()} pixels={1600} key={id}/>
    }
    view buttons() {
      <button class="ghost end" on.click={@is_renaming = true}>"Rename"</button>
      <button class="ghost" on.click={throw_away(id)}>"Throw away"</button>
    }
  </CloseUp>
  if @is_renaming {
    <NameDialog
      title="Rename this lace"
      name={lace.name}
      accept="Rename it"
      on.name={rename(value)}
      on.close={@is_renaming = false}
    />
  }
}

action throw_away(id: Text) {
  skip if running

  if await dialog.confirm(
    "Throw away this lace?",
    detail: "It will be gone for good.",
    accept: "Throw it away",
    is_destructive: true,
  ) {
    finished.throw_away(id)
  }
}

pub view LacePicture(widths: [u16], pixels: Int) {
  <canvas
    width={pixels}
    height={pixels}
    role="img"
    aria-label="Ivory lace on velvet"
    on.mount={plate.paint_lace(fresh_pen(element) else return, widths)}
  ></canvas>
}
