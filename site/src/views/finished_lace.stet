// The lace that has been lifted, each piece in its frame.
import browser
import locale
import ../paint/pen { fresh_pen }
import ../paint/plate
import ../rules/eyelets { graded }
import ../rules/lace { eyelets_to_lift }
import ../state/finished
import ./gallery { Gallery }

pub view FinishedLace() {
  if finished.newest_first.is_empty() and not finished.is_loading {
    <div class="blank-album">
      <h2>"Nothing is finished yet"</h2>
      <p class="hint">
        "Veins that last two midnights leave silk. Once yours has {eyelets_to_lift} eyelets, choose “Lift the lace” beside the dish, and it's framed here."
      </p>
    </div>
  }
  <Gallery ids={finished.newest_first} noun="piece">
    view entry(id) {
      lace = finished.pieces.get(id) else return
      <button class="plain frame">
        <LacePicture widths={lace.strands.all_widths()} pixels={480}/>
        <strong>"{lace.name} "</strong>
        <span class="caption">"{graded(lace.eyelets)} "</span>
        <small>"Day {lace.day} · {locale.moment_date(lace.lifted_at)}"</small>
      </button>
    }
  </Gallery>
}

pub view LacePicture(widths: [u16], pixels: Int) {
  <canvas
    width={pixels}
    height={pixels}
    role="img"
    aria-label="Ivory lace on velvet"
    on.mount={plate.paint_lace(fresh_pen(element) else return, widths)}
  ></canvas>
}
