import widgets/tooltips
import ./state/paper
import ./views/bench { Bench }
import ./views/dish_panel { DishPanel }
import ./views/stencil_panel { CuttingPanel, SiftingPanel }

view Page() {
  <div class="app dark">
    <header><h1>"Slime Mold " <em>"Lace"</em></h1></header>
    <main>
      <div class="workbench">
        <Bench/>
        <div class="panel" tabindex="-1">
          match paper.stage {
            :cutting => <CuttingPanel/>
            :sifting => <SiftingPanel/>
            :lifted => <DishPanel/>
          }
        </div>
      </div>
    </main>
    <tooltips.Tooltips/>
  </div>
}
