// The dish is a stack of canvases, so that each is painted only as often as it changes.
import browser
import ../paint/agar
import ../paint/pen { fresh_pen }
import ../paint/sheet
import ../paint/slime
import ../paint/strands
import ../paint/weave { Weave }
import ../state/keeper
import ../state/paper
import ../state/timelapse

var pixels = pixels_to_fit()

fn pixels_to_fit() -> Int {
  (width, height) = Window.size()
  (F64(min(width, height)) * window.device_pixel_ratio).to_int_clamped(600, 1600)
}

task follow_window {
  loop {
    await Window.wait_for(["resize"])
    @pixels = pixels_to_fit()
  }
}

pub view AgarLayer() {
  // Crumbs are eaten and trails fade too slowly for every pulse to need a new picture, but one
  // that's going to stay has to be up to date.
  live pulse_to_paint = if timelapse.is_time_passing {
    keeper.dish.pulses / 10 * 10
  } else {
    keeper.dish.pulses
  }

  task repaint {
    restart on @pixels,
      @pulse_to_paint,
      keeper.dish.flour.served,
      keeper.crumb_repaint_signal,
      keeper.dish.ground.lamp,
      keeper.dish.ground.grooves.size

    await next_draw()
    canvas = document.element("canvas#agar")
    agar.paint(fresh_pen(canvas) else return, keeper.dish)
  }

  <canvas id="agar" width={@pixels} height={@pixels} aria-hidden="true"></canvas>
}

pub view SilkLayer() {
  task repaint {
    restart on @pixels, keeper.strands

    await next_draw()
    strands.paint(fresh_pen(document.element("canvas#silk")) else return, keeper.strands)
  }

  <canvas id="silk" width={@pixels} height={@pixels} aria-hidden="true"></canvas>
}

pub view PaperLayer() {
  task repaint {
    restart on @pixels, paper.stencil, paper.unfinished, paper.fold, paper.dustings.size

    await next_draw()
    pen = fresh_pen(document.element("canvas#paper")) else return
    var cuts = copy paper.stencil.cuts
    if paper.unfinished is some(cut) { cuts.push(cut) }
    sheet.paint(pen, cuts, paper.fold, paper.dustings)
  }

  <canvas
    id="paper"
    class.lifted={paper.stage == :lifted}
    width={@pixels}
    height={@pixels}
    aria-hidden="true"
  ></canvas>
}

pub view MoldLayer() {
  <canvas
    id="mold"
    width={@pixels}
    height={@pixels}
    aria-hidden="true"
    on.mount={await animate(element)}
  ></canvas>
}

fn animate(canvas: HTMLCanvasElement) {
  var weave = Weave(keeper.dish.mold.widths), painted_at = 0.0
  loop {
    seconds = (await Window.next_frame()) / 1000.0

    // A slow pulse looks smooth at 30 frames a second.
    if seconds - painted_at < 0.028 { continue }
    weave.follow(keeper.dish.mold.widths, min(1.0, (seconds - painted_at) * 5.0))
    painted_at = seconds
    is_still = Window.matches_media("(prefers-reduced-motion: reduce)")
    slime.paint(
      fresh_pen(canvas) else return,
      keeper.dish.mold,
      weave,
      if is_still { 0.0 } else { seconds },
    )
  }
}
