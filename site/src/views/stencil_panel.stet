// The controls for cutting a stencil and sifting through it.
import browser
import icons { Icon }
import widgets/dialog
import ../paint/pen { fresh_pen }
import ../paint/sheet
import ../rules/patterns { Pattern }
import ../rules/stencil { Fold, Stencil }
import ../state/drawer { Kept }
import ../state/paper

pub view CuttingPanel() {
  <hgroup>
    <p class="eyebrow">"Step 1"</p>
    <h2>"Cut a stencil"</h2>
    <p>
      "Draw on the paper to cut it. Flour will fall through the slits, and the mold will lay its thickest veins there."
    </p>
  </hgroup>
  <section>
    <h3>"Start from"</h3>
    <div class="tiles">
      for pattern in Pattern.all { <PatternButton pattern={pattern}/> }
    </div>
  </section>
  if not drawer.newest_first.is_empty() { <Drawer/> }
  <section>
    <h3>"Fold, to repeat each cut"</h3>
    <div class="row">
      <div class="segmented" role="group" aria-label="Fold">
        for fold in Fold.all {
          <button aria-pressed={paper.fold == fold} on.click={paper.refold(fold)}>
            {fold.label}
          </button>
        }
      </div>
      <button class="ghost end" disabled={not paper.can_undo} on.click={paper.undo_cut()}>
        <Icon name={icons.undo_2}/>"Undo"
      </button>
    </div>
  </section>
  <footer>
    <button
      class="primary"
      disabled={paper.stencil.cuts.is_empty()}
      on.click={paper.go_to(:sifting)}
    >
      "Fetch the sieve"<Icon name={icons.arrow_right}/>
    </button>
    <button class="ghost" on.click={paper.go_to(:lifted)}>"Put the paper away"</button>
  </footer>
}

pub view SiftingPanel() {
  <hgroup>
    <p class="eyebrow">"Step 2"</p>
    <h2>"Sift the flour"</h2>
    <p>
      "Hold the sieve down and move it over the paper. The more sweet oat flour falls through, the longer the meal lasts."
    </p>
  </hgroup>
  <section>
    <p class="tally">
      <strong>{paper.crumbs_through.with_commas()}</strong>
      if paper.crumbs_through == 1 { " crumb has" } else { " crumbs have" }
      " fallen through"
    </p>
  </section>
  <footer>
    <button class="primary" aria-busy={paper.sift_evenly.running} on.click={paper.sift_evenly()}>
      "Sift it all for me"
    </button>
    <button on.click={paper.go_to(:lifted)}>"Lift the paper"</button>
    <button class="ghost" on.click={paper.go_to(:cutting)}>"Back to cutting"</button>
  </footer>
}

view PatternButton(pattern: Pattern) {
  live stencil = pattern.stencil()

  <button
    class="plain tile"
    aria-pressed={paper.stencil == @stencil}
    on.click={paper.start_from(@stencil)}
  >
    <Thumbnail stencil={@stencil}/>
    {pattern.label}
  </button>
}

// Pictures take a lot of memory, so those that are this far from the ones in sight are left blank.
const pictured_within = 50

view Drawer() {
  var share_scrolled = 0.0
  live index_in_sight =
    (@share_scrolled * F64(drawer.newest_first.size)).to_int_clamped(0, drawer.newest_first.size)

  <section>
    <h3>"Your stencils"</h3>
    <ul
      class="drawer"
      tabindex="-1"
      on.scroll={@share_scrolled = event.top / max(1.0, event.top + event.distance_to_bottom)}
    >
      for index, kept in drawer.newest_first {
        <li>
          <button
            class="plain tile"
            aria-label="Your stencil {index + 1}"
            aria-pressed={paper.stencil == kept.stencil}
            on.click={paper.start_from(kept.stencil)}
          >
            if (index - @index_in_sight).abs() < pictured_within {
              <Thumbnail stencil={kept.stencil}/>
            } else {
              <span class="unpictured"></span>
            }
          </button>
          <button
            class="ghost icon"
            aria-label="Throw away stencil {index + 1}"
            data-tip="Throw away"
            on.click={throw_away(kept)}
          >
            <Icon name={icons.trash_2}/>
          </button>
        </li>
      }
    </ul>
  </section>
}

action throw_away(kept: Kept) {
  skip if running

  if await dialog.confirm(
    "Throw away this stencil?",
    detail: "It will be gone from the drawer for good.",
    accept: "Throw it away",
    is_destructive: true,
  ) {
    drawer.throw_away(kept)
  }
}

view Thumbnail(stencil: Stencil) {
  <canvas
    width="112"
    height="112"
    aria-hidden="true"
    on.mount={sheet.stroke_cuts(fresh_pen(element) else return, stencil.cuts, "#22302b", 2.6)}
  ></canvas>
}
