// What's beside the dish while there's no paper on it.
import icons { Icon }
import ../rules/geometry { Point }
import ../state/keeper
import ../state/paper

pub view DishPanel() {
  <hgroup>
    <p class="eyebrow">"Step 3"</p>
    <h2>"Set the mold"</h2>
    <p>"Touch the dish to set down a blob from the jar. It does best close to the flour."</p>
  </hgroup>
  <button class="primary" on.click={keeper.set_mold(Point {})}>"Set it in the middle"</button>
  <button on.click={paper.lay_down()}><Icon name={icons.scissors}/>"Feed through a stencil"</button>
}
