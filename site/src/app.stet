import ./views/layers { AgarLayer, MoldLayer }

view Page() {
  <main class="dark">
    <h1>"Slime Mold Lace"</h1>
    <div class="dish"><AgarLayer/><MoldLayer/></div>
  </main>
}
