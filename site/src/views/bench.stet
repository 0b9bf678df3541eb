// The dish, which passes what the pointer and the keys do on it to the hand.
import ../paint/pen { picture_radius }
import ../rules/dish { pinch_reach }
import ../rules/geometry { Point }
import ../rules/mesh { dish_radius }
import ../state/hand
import ../state/keeper
import ../state/paper
import ../state/timelapse
import ../state/tools
import ./layers { AgarLayer, MoldLayer, PaperLayer, SilkLayer }

// The keyboard counts as a pointer, with an id that no real one has.
const keyboard = -2

pub view Bench() {
  <div class="dish">
    <AgarLayer/>
    <SilkLayer/>
    <MoldLayer/>
    <PaperLayer/>
    <svg
      id="surface"
      viewBox="{-picture_radius} {-picture_radius} {2.0 * picture_radius} {2.0 * picture_radius}"
      role="application"
      aria-label="The dish. The arrow keys move your hand, and Space presses it down."
      tabindex="0"
      on.pointerdown={hand.press_by(event, point_of(event))}
      on.pointermove={hand.move_by(event, point_of(event))}
      on.pointerup={hand.finish_press(event.id)}
      on.pointercancel={hand.lose_pointer(event.id)}
      on.pointerleave={hand.lose_pointer(event.id)}
      on.keydown={press_key(event)}
      on.keyup={if event.key == " " { hand.finish_press(keyboard) }}
      on.blur={hand.lose_pointer(keyboard)}
    >
      if timelapse.rest == :too_weak and paper.stage == :lifted { <MoldMarks/> }
      if hand.place is some(place) {
        <circle class="reach" cx={place.x} cy={place.y} r={tools.in_hand.reach}/>
      }
    </svg>
  </div>
}

// The last of a mold may be one pale speck. A pinch anywhere in its ring lands on it.
view MoldMarks() {
  live sites =
    mesh.sites_around(Point {}, picture_radius).filter(site => keeper.dish.mold.covers(site))

  <g class="mold-marks">
    for site in @sites {
      place = mesh.position(site)
      <circle class="halo" cx={place.x} cy={place.y} r={3.0 * pinch_reach}/>
      <circle class="ring" cx={place.x} cy={place.y} r={pinch_reach}/>
    }
  </g>
}

fn point_of(event: PointerEvent) -> Point {
  scale = 2.0 * picture_radius / event.width
  Point { x: event.x * scale - picture_radius, y: event.y * scale - picture_radius }
}

fn press_key(event: KeyEvent) {
  place = hand.place else Point {}
  match event.key {
    " " => if not event.repeat { hand.press(place, keyboard) }
    "ArrowLeft" => nudge(place, Point { x: -1.5 })
    "ArrowRight" => nudge(place, Point { x: 1.5 })
    "ArrowUp" => nudge(place, Point { y: -1.5 })
    "ArrowDown" => nudge(place, Point { y: 1.5 })
    else => return
  }

  event.prevent_default()
}

fn nudge(place: Point, step: Point) { hand.move(place.plus(step).within(dish_radius), keyboard) }
