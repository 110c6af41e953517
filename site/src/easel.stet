// The picture, as a surface to paint on.
import ./brushes
import ./demonstration
import ./gesture { Gesture }
import ./ground { Cell }
import ./guides { Guides }
import ./keyboard
import ./perspective
import ./picture { Picture }
import ./shapes { Point }
import ./skies
import ./studio

// The pointer that's down. Its gesture is none once the pace is known and the stroke has begun.
data Press { pointer: Int, start: Cell, gesture: Gesture? }

var press: Press? = none

fn on_screen(event: PointerEvent) -> Point { Point { x: event.x, y: event.y } }

fn on_ground(event: PointerEvent) -> Cell {
  perspective.cell_under(on_screen(event) * (perspective.width / event.width))
}

fn put_down(event: PointerEvent) {
  if event.button != 0 or @press is not none { return }
  demonstration.stop()
  @press = Press { pointer: event.id, start: on_ground(event), gesture: Gesture(on_screen(event)) }
}

// Other fingers are ignored while one is down.
fn press_of(event: PointerEvent) -> Press? {
  if @press?.pointer == event.id { @press } else { none }
}

// A passing pointer mustn't pull the brush away from a stroke that isn't its own.
fn hover(cell: Cell?) {
  if @press is not none or not studio.is_painting { studio.point_at(cell) }
}

fn drag(event: PointerEvent) {
  hover(on_ground(event))
  held = press_of(event) else return
  if held.gesture is some(so_far) {
    var gesture = so_far
    verdict = gesture.move_to(on_screen(event), event.time_stamp)
    @press = Press { ..held, gesture: if verdict is none { gesture } else { none } }
    studio.begin_stroke(brushes.mark_for(verdict else return), held.start)
  }

  studio.sweep(on_ground(event))
}

fn lift(event: PointerEvent) {
  held = press_of(event) else return
  if held.gesture is some(gesture) {
    pace = gesture.lift(event.time_stamp)
    studio.begin_stroke(brushes.mark_for(pace), held.start)
    if pace != :dab { studio.sweep(on_ground(event)) }
  }

  studio.finish_stroke()
  @press = none
}

// Takes back the stroke that's under way.
pub fn abandon() {
  @press = none
  studio.cancel_stroke()
}

// A button that's let go in another window is never reported.
task abandon_on_leaving {
  loop {
    await Window.wait_for(["blur"])
    if @press is not none { abandon() }
  }
}

pub view Easel() {
  <div
    id="easel"
    role="application"
    aria-label="Easel. {keyboard.instructions}"
    tabindex="0"
    on.keydown={if @press is none { keyboard.press(event) }}
    on.blur={if @press is none and not demonstration.play.running { studio.finish_stroke() }}
    on.pointerdown={put_down(event)}
    on.pointermove={drag(event)}
    on.pointerup={lift(event)}
    on.pointerleave={hover(none)}
    on.pointercancel={if press_of(event) is not none { abandon() }}
  >
    <Picture market={studio.sketch} light={skies.chosen.light}/>
    <Guides/>
  </div>
}
