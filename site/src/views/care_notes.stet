// How to look after the mold.
import widgets/dialog
import widgets/shortcuts
import ../state/commands

const all_commands = commands.for_tending + commands.for_cutting

pub view CareNotes(on.close) {
  <dialog.Dialog class="care-notes" aria-label="Care notes" on.close={on.close()}>
    <h2 tabindex="-1" autofocus>"Keeping a slime mold"</h2>
    <div class="notes">
      <Note title="Feeding">
        "A stencil's worth of flour lasts a few days, and the living veins are finest about half a day after a meal. Let one meal run out before the next, and the old pattern stays behind as a faint trail."
      </Note>
      <Note title="Stray crumbs">
        "The brush pushes along every crumb inside its ring, and leaves them where you let go. It moves nothing else, so it's safe on the mold and its silk. Brushing crumbs rouses a dozing mold, as a pinch does."
      </Note>
      <Note title="Silk">
        "A vein that's there two midnights running leaves a strand of ivory silk, which never fades. It builds up from meal to meal, and a new pattern every two days builds the richest lace."
      </Note>
      <Note title="Your lace">
        "The largest network of silk is your lace, and the knife trims it. Once it has 10 eyelets you can lift it, and it's kept under Finished. Washing the dish loses any silk that's still on it."
      </Note>
      <Note title="Time">
        "While you watch, a day passes in a minute. While you're away a day takes a day, for up to a week. When the mold gets hungry, it dozes until you're back. If it's too weak to reach a meal, it waits for crumbs right on top of it."
      </Note>
      <Note title="Pieces">
        "Food only travels along veins, so a piece that's cut off has to fend for itself. A cut heals in a day and a half, and pieces that grow into each other become one."
      </Note>
      <Note title="Safekeeping">
        "A dried piece needs nothing, and wakes on this dish or the next. The dish, your stencils, the album and your finished lace are kept in this browser only."
      </Note>
    </div>
    <h3>"Keys"</h3>
    <p class="hint">"On the dish, the arrows move your hand and Space presses it down."</p>
    <shortcuts.Sheet commands={all_commands}/>
    <button class="primary" on.click={on.close()}>"Close the notes"</button>
  </dialog.Dialog>
}

view Note(title: Str, children: view()) {
  <div>
    <h3>{title}</h3>
    <p>children()</p>
  </div>
}
