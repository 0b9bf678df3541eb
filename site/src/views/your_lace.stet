// How the lace that's on the dish is coming on.
import ../rules/eyelets { Grade, graded }
import ../state/keeper

pub view YourLace() {
  live next_grade = Grade.all.first_where(grade => grade.fewest_eyelets > keeper.lace_eyelets)

  <section>
    <h3>"Silk"</h3>
    <p class="line" id="lace">
      if keeper.has_silk {
        <span>"Your lace: {graded(keeper.lace_eyelets)} "</span>
        if @next_grade is some(next) { <small>"{next.label} takes {next.fewest_eyelets}"</small> }
      } else {
        "Veins leave silk at their second midnight."
      }
    </p>
  </section>
}
