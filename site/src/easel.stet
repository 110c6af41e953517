// The picture, as a surface to paint on.
import ./brushes
import ./demonstration
import ./gesture { Gesture, Pace }
import ./ground { Cell }
import ./guides { Guides }
import ./keyboard
import ./perspective
import ./picture { Picture }
import ./shapes { Point }
import ./skies
import ./studio

// The pointer that's down. Its gesture is none once the pace is known and the stroke has begun.
// `path` is where it has been until then.
data Press { pointer: Int, path: List<Cell>, gesture: Gesture? }

var press: Press? = none

fn on_screen(event: PointerEvent) -> Point { Point { x: event.x, y: event.y } }

fn on_ground(event: PointerEvent) -> Cell {
  perspective.cell_under(on_screen(event) * (perspective.width / event.width))
}

fn put_down(event: PointerEvent) {
  if event.button != 0 or @press is not none { return }
  demonstration.stop()
  @press = Press { pointer: event.id, path: [on_ground(event)], gesture: Gesture(on_screen(event)) }
}

// Other fingers are ignored while one is down.
fn press_of(event: PointerEvent) -> Press? {
  if @press?.pointer == event.id { @press } else { none }
}

// A passing pointer mustn't pull the brush away from a stroke that isn't its own.
fn hover(cell: Cell?) {
  if @press is not none or not studio.is_painting { studio.point_at(cell) }
}

fn drag(event: PointerEvent) {
  hover(on_ground(event))
  held = press_of(event) else return
  var gesture = held.gesture else {
    studio.sweep(on_ground(event))
    return
  }

  verdict = gesture.move_to(on_screen(event), event.time_stamp)
  path = held.path + [on_ground(event)]
  @press = Press { ..held, path, gesture: if verdict is none { gesture } else { none } }
  if verdict is some(pace) { begin_stroke(pace, path) }
}

// A dab stays where it landed, and any other stroke catches up with the hand.
fn begin_stroke(pace: Pace, path: [Cell]) {
  studio.begin_stroke(brushes.mark_for(pace), path[0])
  if pace == :dab { return }
  for cell in path[1..] { studio.sweep(cell) }
}

fn lift(event: PointerEvent) {
  held = press_of(event) else return
  if held.gesture is some(gesture) { begin_stroke(gesture.lift(), held.path + [on_ground(event)]) }

  studio.finish_stroke()
  @press = none
}

// Takes back the stroke that's under way.
pub fn abandon() {
  @press = none
  studio.cancel_stroke()
}

// A button that's let go in another window is never reported.
task abandon_on_leaving {
  loop {
    await Window.wait_for(["blur"])
    if @press is not none { abandon() }
  }
}

pub view Easel() {
  <div
    id="easel"
    role="application"
    aria-label="Easel. {keyboard.instructions}"
    tabindex="0"
    on.keydown={if @press is none { keyboard.press(event) }}
    on.blur={if @press is none and not demonstration.play.running { studio.finish_stroke() }}
    on.pointerdown={put_down(event)}
    on.pointermove={drag(event)}
    on.pointerup={lift(event)}
    on.pointerleave={hover(none)}
    on.pointercancel={if press_of(event) is not none { abandon() }}
  >
    <Picture market={studio.sketch} light={skies.chosen.light}/>
    <Guides/>
  </div>
}
