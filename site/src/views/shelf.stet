// The tin of dried pieces, and the way to start again.
import browser
import widgets/dialog
import ../paint/pen { fresh_pen }
import ../paint/plate
import ../rules/tin { filter_radius, tin_capacity }
import ../state/keeper
import ../state/paper
import ../state/tools

pub view Shelf() {
  <section>
    <div class="line">
      <h3>"Dried pieces"</h3>
      <button class="link" on.click={await wash_dish()}>"Start a clean dish"</button>
    </div>
    <div class="tin">
      for index, keepsake in keeper.tin.keepsakes key index {
        <button
          class="plain"
          aria-label="Wake piece {index + 1}, dried on day {keepsake.day}"
          aria-pressed={tools.waking == index}
          data-tip="Dried on day {keepsake.day}. Choose it to wake it."
          on.click={tools.toggle_waking(index)}
        >
          <canvas
            key="{keepsake.center.x} {keepsake.center.y} {keepsake.food}"
            width="128"
            height="128"
            aria-hidden="true"
            on.mount={plate.paint_keepsake(
              fresh_pen(element, radius: filter_radius) else return,
              keepsake,
            )}
          ></canvas>
        </button>
      }
      for _ in keeper.tin.keepsakes.size..tin_capacity { <span></span> }
    </div>
  </section>
}

const washing = "The mold, its trails and its flour will be washed away. You'll keep the album and the dried pieces."
const losing_lace = "Your lace hasn't been lifted, and will be lost."

fn wash_dish() {
  loop {
    is_warned = keeper.can_lift
    is_sure = await dialog.confirm(
      "Start a clean dish?",
      detail: if is_warned { "{losing_lace} {washing}" } else { washing },
      accept: "Wash the dish",
      is_destructive: true,
    )
    if not is_sure { return }

    // Time goes on during the question, so a midnight may have left lace that it didn't mention.
    if is_warned or not keeper.can_lift { break }
  }

  keeper.wash()
  paper.lay_down()
}
