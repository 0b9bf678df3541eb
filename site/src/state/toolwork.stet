// What each tool does to the paper or the dish.
import widgets/toasts
import ../rules/geometry { Point, Segment }
import ../rules/mesh { Site, dish_radius }
import ../rules/refusal { explanation }
import ./keeper
import ./paper
import ./tools { Tool }

// A press starts with a touch, and goes on by drags. A tool that works at rest is also used many
// times a second wherever it is. The stroke of a touch or a rest is a dot.
pub type Motion = touch | drag | rest

// This is where the brush last pushed its crumbs to.
var pile: List<Site> = []

pub fn apply(tool: Tool, motion: Motion, stroke: Segment) {
  inside_rim = stroke.to.within(dish_radius - 1.0)
  match (tool, motion) {
    (:cutter, :touch) => paper.start_cut(inside_rim)
    (:cutter, :drag) => paper.extend_cut(stroke.to)
    (:sieve, :rest) => paper.shake_sieve(stroke.to)
    (:blob, :touch) => set_down(inside_rim)
    (:crumbs, :touch | :drag) => keeper.sprinkle(stroke)
    (:lamp, :touch | :drag) => keeper.aim_lamp(stroke.to.within(dish_radius))
    (:knife, :touch | :drag) => keeper.cut(stroke)
    (:filter, :touch) => keeper.dry(inside_rim) catch refusal { toasts.show(explanation(refusal)) }
    (:brush, :touch) => @pile = keeper.sweep(stroke, [])
    (:brush, :drag) => @pile = keeper.sweep(stroke, @pile)
    (:sieve, :touch) | (:sieve | :blob | :filter, :drag) | (_, :rest) => {}
  }
}

// Sets down the dried piece that's in hand, or else a blob from the jar.
pub fn set_down(at: Point) {
  // A second touch should feed the new mold, and not cut it or dry it again.
  tools.choose_next(:crumbs)
  land_blob(at) catch refusal { toasts.show(explanation(refusal)) }
}

// A piece that's refused stays in hand, so that the next touch doesn't take one from the jar.
fn land_blob(at: Point) {
  index = tools.waking else return keeper.set_mold(at)
  keeper.wake(index, at)
  tools.pick_up(:crumbs)
}
