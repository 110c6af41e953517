// The picture, as a surface to paint on.
import browser
import ./brushes { Brush }
import ./demonstration
import ./gesture { Gesture, Pace }
import ./ground { Cell }
import ./guides { Guides }
import ./keyboard
import ./perspective
import ./picture { Picture }
import ./shapes { Point }
import ./skies
import ./studio

// The latest press, for as long as its pace isn't known. Its stroke is under way, but paints
// nothing yet, and `path` is where it has been since it landed.
data Unjudged { brush: Brush, gesture: Gesture, path: List<Cell> = [] }

var unjudged: Unjudged? = none

live is_pressed = studio.pointer is not none

fn on_screen(event: PointerEvent) -> Point { Point { x: event.x, y: event.y } }

fn on_ground(event: PointerEvent) -> Cell {
  perspective.cell_under(on_screen(event) * (perspective.width / event.width))
}

// A browser merges the moves within a frame into one event. It lists them only for a page that's
// served securely.
fn cells_passed(event: PointerEvent) -> List<Cell> {
  merged = browser.event_of(event.handle)?.as<browser.PointerEvent>() else return [on_ground(event)]
  moves = merged.get_coalesced_events() catch _ { return [on_ground(event)] }
  (left, top) = (event.client_x - event.x, event.client_y - event.y)
  moves.map(it => on_ground(PointerEvent { ..event, x: it.client_x - left, y: it.client_y - top }))
    + [on_ground(event)]
}

// Other fingers are ignored while one is down.
fn put_down(event: PointerEvent) {
  lift_keys_brush()
  if event.button != 0 or @is_pressed { return }
  demonstration.stop()
  brush = brushes.chosen
  studio.begin_stroke(brush.mark_for(:dab), on_ground(event), by_pointer: event.id)
  @unjudged = if brush.follows_every_move() {
    none
  } else {
    Unjudged { brush, gesture: Gesture(on_screen(event)) }
  }
}

fn lift_keys_brush() {
  if not @is_pressed and not demonstration.play.running { studio.finish_stroke() }
}

// A passing pointer mustn't pull the brush away from a stroke that isn't its own.
fn hover(cell: Cell?) {
  if @is_pressed or not studio.is_painting { studio.point_at(cell) }
}

fn drag(event: PointerEvent) {
  hover(on_ground(event))
  if studio.pointer != event.id { return }
  var press = @unjudged.take() else {
    for cell in cells_passed(event) { studio.sweep(cell) }
    return
  }

  press.path.extend(cells_passed(event))
  match press.gesture.move_to(on_screen(event), event.time_stamp) {
    some(pace) => apply_pace(press.brush, pace, press.path)
    none => @unjudged = press
  }
}

// A dab stays where it landed, and any other stroke catches up with the hand.
fn apply_pace(brush: Brush, pace: Pace, path: [Cell]) {
  if pace == :dab { return }
  studio.change_mark(brush.mark_for(pace))
  for cell in path { studio.sweep(cell) }
}

fn lift(event: PointerEvent) {
  if studio.pointer != event.id { return }
  if @unjudged.take() is some(press) {
    apply_pace(press.brush, press.gesture.lift(), press.path + [on_ground(event)])
  } else {
    studio.sweep(on_ground(event))
  }

  studio.finish_stroke()
}

// Takes back the stroke that's under way.
pub fn abandon() { studio.cancel_stroke() }

// A button that's let go in another window is never reported.
task abandon_on_leaving {
  loop {
    await Window.wait_for(["blur"])
    if @is_pressed { abandon() }
  }
}

pub view Easel() {
  <div
    id="easel"
    role="application"
    aria-label="Easel. {keyboard.instructions}"
    tabindex="0"
    on.keydown={if not @is_pressed { keyboard.press(event) }}
    on.blur={lift_keys_brush()}
    on.pointerdown={put_down(event)}
    on.pointermove={drag(event)}
    on.pointerup={lift(event)}
    on.pointerleave={hover(none)}
    on.pointercancel={if studio.pointer == event.id { abandon() }}
  >
    <Picture market={studio.sketch} light={skies.chosen.light}/>
    <Guides/>
  </div>
}
