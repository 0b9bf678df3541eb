import ./views/bench { Bench }
import ./views/stencil_panel { CuttingPanel }

view Page() {
  <div class="app dark">
    <header><h1>"Slime Mold " <em>"Lace"</em></h1></header>
    <main>
      <div class="workbench">
        <Bench/>
        <div class="panel" tabindex="-1"><CuttingPanel/></div>
      </div>
    </main>
  </div>
}
