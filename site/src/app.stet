import widgets/dialog
import widgets/tabs
import widgets/toasts
import widgets/tooltips
import ./state/album
import ./state/paper
import ./state/saving
import ./views/album_pages { AlbumPages }
import ./views/bench { Bench }
import ./views/dish_panel { DishPanel }
import ./views/stencil_panel { CuttingPanel, SiftingPanel }

type Room = dish | album

view Page() {
  var room = Room.dish

  <div class="app dark">
    <header>
      <h1>"Slime Mold " <em>"Lace"</em></h1>
      <tabs.Tabs
        id="rooms"
        aria-label="Views"
        items={Room.all}
        selected={@room}
        on.select={@room = value}
      >
        view label(item) { {label_of(item, album.newest_first.size)} }
      </tabs.Tabs>
    </header>
    <main>
      <tabs.Panel id="rooms">
        match @room {
          :dish => <Workbench/>
          :album => <AlbumPages/>
        }
      </tabs.Panel>
    </main>
    if saving.is_tended_elsewhere { <Elsewhere/> }
    <dialog.ConfirmDialog/>
    <toasts.ToastList/>
    <tooltips.Tooltips/>
  </div>
}

fn label_of(room: Room, pages: Int) -> Text {
  match room {
    :dish => "Dish"
    :album => if pages == 0 { "Album" } else { "Album ({pages})" }
  }
}

view Workbench() {
  <div class="workbench">
    <Bench/>
    <div class="panel" tabindex="-1">
      match paper.stage {
        :cutting => <CuttingPanel/>
        :sifting => <SiftingPanel/>
        :lifted => <DishPanel/>
      }
    </div>
  </div>
}

view Elsewhere() {
  <dialog.AlertDialog aria-label="The dish is open in another tab" on.close={saving.take_over()}>
    <h2>"The dish is open in another tab"</h2>
    <p>"There's only one mold, so it can only be tended in one place at a time."</p>
    <button class="primary" on.click={saving.take_over()}>"Tend it here"</button>
  </dialog.AlertDialog>
}
