// The tools, and which of them is in hand.
import ../rules/brush { brush_reach }
import ../rules/dish { pinch_reach, starter_reach }
import ../rules/ground { groove_reach, lamp_radius }
import ../rules/sieve { sieve_radius }
import ../rules/stencil { slit_reach }
import ../rules/tin { filter_radius }
import ./keeper
import ./paper

// A tool that's dragged does nothing more until it has gone its `shortest_drag`. The brush has
// none, so that its crumbs are under it wherever it stops.
pub table Tool | label: Str    | reach: F64    | shortest_drag: F64 | works_at_rest: Bool {
  cutter       | "Paper knife" | slit_reach    | 0.6                | false
  sieve        | "Sieve"       | sieve_radius  | 0.6                | true
  blob         | "Blob"        | starter_reach | 0.6                | false
  crumbs       | "Crumbs"      | pinch_reach   | 0.6                | false
  lamp         | "Lamp"        | lamp_radius   | 0.6                | false
  knife        | "Knife"       | groove_reach  | 0.6                | false
  filter       | "Dry"         | filter_radius | 0.6                | false
  brush        | "Brush"       | brush_reach   | 0.0                | false
}

var chosen = Tool.crumbs

// The place in the tin of a dried piece that's about to be set down.
pub var waking: Int? = none

pub live in_hand: Tool = match paper.stage {
  :cutting => :cutter
  :sifting => :sieve
  :lifted => if keeper.mood == :absent or @waking is not none { :blob } else { @chosen }
}

pub fn pick_up(tool: Tool) {
  choose_next(tool)
  @waking = none
}

// This leaves any dried piece in hand, and the tool comes once that has gone.
pub fn choose_next(tool: Tool) { @chosen = tool }

pub fn toggle_waking(index: Int) {
  @waking = if @waking == index { none } else { index }
}
