// How the lace that's on the dish is coming on, and the way to lift it.
import ../rules/eyelets { Grade, graded }
import ../rules/lace { eyelets_to_lift }
import ../state/finished
import ../state/keeper
import ../state/lifting
import ./finished_lace { LacePicture }
import ./naming { NameDialog }

pub view YourLace() {
  live next_grade = Grade.all.first_where(grade => grade.fewest_eyelets > keeper.lace_eyelets)

  <section id="your-lace" tabindex="-1">
    <div class="line">
      <h3>"Silk"</h3>
      <button disabled={not keeper.can_lift or finished.is_loading} on.click={lifting.ask()}>
        "Lift the lace"
      </button>
    </div>
    <p class="line" id="lace">
      if keeper.has_silk {
        <span>"Your lace: {graded(keeper.lace_eyelets)} "</span>
        if @next_grade is some(next) { <small>"{next.label} takes {next.fewest_eyelets}"</small> }
      } else {
        "Veins leave silk at their second midnight."
      }
    </p>
    if not keeper.can_lift {
      <p class="hint">"It takes {eyelets_to_lift} eyelets to lift the lace."</p>
    }
  </section>
}

pub view LiftQuestion() {
  fn lift(name: Str) {
    lifting.agree(name)

    // The focus can't go back to a button that's disabled.
    if not keeper.can_lift { Window.focus("your-lace") }
  }

  <NameDialog
    title="Lift this lace?"
    name=""
    accept="Lift it"
    on.name={lift(value)}
    on.close={lifting.stop_asking()}
  >
    <LacePicture widths={keeper.largest_silk_network} pixels={800}/>
    <p class="hint">
      "{graded(keeper.lace_eyelets)}. All else stays on the dish, and veins will need two new midnights to leave more silk."
    </p>
  </NameDialog>
}
