// The controls for cutting a stencil and sifting through it.
import browser
import icons { Icon }
import ../paint/pen { fresh_pen }
import ../paint/sheet
import ../rules/patterns { Pattern }
import ../rules/stencil { Fold }
import ../state/paper

pub view CuttingPanel() {
  <hgroup>
    <p class="eyebrow">"First"</p>
    <h2>"Cut a stencil"</h2>
    <p>
      "Draw on the paper to cut it. Flour will fall through the slits, and the mold will lay its thickest veins there."
    </p>
  </hgroup>
  <section>
    <h3>"Start from"</h3>
    <div class="tiles">
      for pattern in Pattern.all { <PatternButton pattern={pattern}/> }
    </div>
  </section>
  <section>
    <h3>"Fold, to repeat each cut"</h3>
    <div class="row">
      <div class="segmented" role="group" aria-label="Fold">
        for fold in Fold.all {
          <button aria-pressed={paper.fold == fold} on.click={paper.refold(fold)}>
            {fold.label}
          </button>
        }
      </div>
      <button class="ghost end" disabled={not paper.can_undo} on.click={paper.undo_cut()}>
        <Icon name={icons.undo_2}/>"Undo"
      </button>
    </div>
  </section>
}

view PatternButton(pattern: Pattern) {
  live stencil = pattern.stencil()

  <button
    class="plain tile"
    aria-pressed={paper.stencil == @stencil}
    on.click={paper.start_from(pattern)}
  >
    <canvas
      width="112"
      height="112"
      aria-hidden="true"
      on.mount={sheet.stroke_cuts(fresh_pen(element) else return, @stencil.cuts, "#22302b", 2.6)}
    ></canvas>
    {pattern.label}
  </button>
}
