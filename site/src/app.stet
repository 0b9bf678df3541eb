import icons { Icon }
import widgets/dialog
import widgets/tabs
import widgets/toasts
import widgets/tooltips
import ./rules/dish { Dish }
import ./rules/flour { Flour }
import ./rules/ground { Ground }
import ./rules/lace { Lace }
import ./rules/mold { Mold }
import ./rules/schedule { Schedule }
import ./rules/silk { Silk }
import ./rules/streaming
import ./rules/tin { Tin }
import ./rules/veins
import ./state/album
import ./state/commands
import ./state/drawer
import ./state/finished
import ./state/hand
import ./state/keeper
import ./state/lifting
import ./state/paper
import ./state/pointers
import ./state/saving
import ./state/tending
import ./state/timelapse
import ./views/album_pages { AlbumPages }
import ./views/bench { Bench }
import ./views/care_notes { CareNotes }
import ./views/dish_panel { DishPanel }
import ./views/finished_lace { FinishedLace }
import ./views/stencil_panel { CuttingPanel, SiftingPanel }
import ./views/your_lace { LiftQuestion }

// The rules are proved of the functions that are let off here, so no handler may go round them.
claim never uses Mold.settle except [Dish.set_mold, Tin.wake]
claim never uses Mold.lift except [Dish.cut, Tin.dry]
claim never uses Mold.bud except [Dish.pulse]
claim never uses Mold.nourish except [Dish.pulse]
claim never uses Mold.pay_upkeep except [Dish.pulse]
claim never uses Mold.send except [streaming.stream]
claim never uses Mold.resize_vein except [veins.adapt]
claim never uses Mold.withdraw except [veins.retreat]
claim never uses streaming.stream except [Dish.pulse]
claim never uses veins.adapt except [Dish.pulse]
claim never uses veins.retreat except [Dish.pulse]
claim never uses Flour.drop_crumb except [Dish.sift, Dish.sprinkle]
claim never uses Flour.eat_crumb except [Dish.pulse]
claim never uses Flour.sweep except [Dish.sweep]
claim never uses Ground.pass_hour except [Dish.pulse]
claim never uses Silk.pass_midnight except [Dish.pulse]
claim never uses Silk.trim except [Dish.cut]
claim never uses Silk.lift except [Lace.lift_from]

// Only a piece that's finished is taken off the dish.
claim never uses Lace.lift_from except [finished.take_off_the_dish]
claim never uses finished.restore except [saving.take_over]

// Time passes only by the schedule, and only the offer with the warning lets the mold starve.
claim never uses Dish.pulse except [Schedule.advance]
claim never uses Schedule.wake_for_a_day except [dish_panel.WakeOffer]

// Mold is set down only with no time away left to replay, even on a device that has just woken.
claim before Dish.set_mold(_, _) { Schedule.admit_mold returned _ }
claim before Tin.wake(_, _, _, _, _) { Schedule.admit_mold returned _ }
claim before Schedule.admit_mold(_, _) { timelapse.count_absence called }

// None of these can be undone.
claim before keeper.wash() { dialog.confirm returned true }
claim before album.tear_out(_) { dialog.confirm returned true }
claim before drawer.throw_away(_) { dialog.confirm returned true }
claim before finished.throw_away(_) { dialog.confirm returned true }

// Cutting and Undo never change the drawer.
claim never uses drawer.keep except [paper.start_from]
claim never uses drawer.restore except [saving.take_over]

// Only the pages that were saved with the dish are put back in the album.
claim never uses album.restore except [saving.take_over]

// A tab that went on without reading the other's save would save over it.
claim never uses tending.resume except [saving.take_over]

// This would replace the dish and the tin without asking.
claim never uses keeper.restore except [saving.take_over]

type Room = dish | album | finished

view Page() {
  var room = Room.dish
  var shows_notes = false

  fn go_to(next: Room) {
    // Once the dish has gone from the page, it won't hear a press end.
    hand.cancel_press()
    @room = next
  }

  <div
    class="app dark"
    on.mount={pointers.listen()}
    on.keydown={if @room == :dish { commands.press(event) }}
  >
    <header>
      <h1>"Slime Mold " <em>"Lace"</em></h1>
      <p class="tagline">"Feed it through paper stencils, and it grows you lace."</p>
      <tabs.Tabs
        id="rooms"
        aria-label="Views"
        items={Room.all}
        selected={@room}
        on.select={go_to(value)}
      >
        view label(item) {
          {label_of(item, album.newest_first.size, finished.newest_first.size)}
        }
      </tabs.Tabs>
      <button
        class="ghost icon"
        aria-label="Care notes"
        data-tip="Care notes"
        on.click={@shows_notes = true}
      >
        <Icon name={icons.book_open}/>
      </button>
    </header>
    <main>
      <tabs.Panel id="rooms">
        match @room {
          :dish => <Workbench/>
          :album => <AlbumPages/>
          :finished => <FinishedLace/>
        }
      </tabs.Panel>
    </main>
    if @shows_notes { <CareNotes on.close={@shows_notes = false}/> }
    if lifting.is_asking { <LiftQuestion/> }
    if tending.is_elsewhere { <Elsewhere/> }
    <dialog.ConfirmDialog/>
    <toasts.ToastList/>
    <tooltips.Tooltips/>
  </div>
}

fn label_of(room: Room, pages: Int, pieces: Int) -> Text {
  match room {
    :dish => "Dish"
    :album => if pages == 0 { "Album" } else { "Album ({pages})" }
    :finished => if pieces == 0 { "Finished" } else { "Finished ({pieces})" }
  }
}

view Workbench() {
  <div class="workbench">
    <Bench/>
    <div class="panel" tabindex="-1">
      match paper.stage {
        :cutting => <CuttingPanel/>
        :sifting => <SiftingPanel/>
        :lifted => <DishPanel/>
      }
    </div>
  </div>
}

view Elsewhere() {
  <dialog.AlertDialog aria-label="The dish is open in another tab" on.close={saving.take_over()}>
    <h2>"The dish is open in another tab"</h2>
    <p>"There's only one mold, so it can only be tended in one place at a time."</p>
    <button class="primary" on.click={saving.take_over()}>"Tend it here"</button>
  </dialog.AlertDialog>
}
