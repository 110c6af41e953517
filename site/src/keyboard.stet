// Painting without a pointer. Keys have no pace, so a stroke that's made with them counts as slow.
import ./brushes
import ./demonstration
import ./ground { Cell, Side }
import ./studio

pub const instructions =
  "Arrow keys move the brush, Space puts it down or lifts it, and Enter dabs."

const first_spot = Cell { column: 0, row: 12 }

pub live spot = if studio.brush_at is some(cell) and cell.is_in_square() {
  cell
} else {
  first_spot
}

pub fn press(event: KeyEvent) {
  if event.ctrl or event.alt or event.meta { return }
  match event.key {
    "ArrowLeft" => step(:left)
    "ArrowRight" => step(:right)
    "ArrowUp" => step(:far)
    "ArrowDown" => step(:near)
    " " => if not event.repeat { put_down_or_lift() }
    "Enter" => if not event.repeat { dab() }
    else => return
  }

  event.prevent_default()
}

fn step(side: Side) {
  demonstration.stop()
  next = @spot.toward(side)
  if not next.is_in_square() { return }
  studio.point_at(next)
  studio.sweep(next)
}

fn put_down_or_lift() {
  demonstration.stop()
  studio.point_at(@spot)
  if studio.is_painting {
    studio.finish_stroke()
  } else {
    studio.begin_stroke(brushes.chosen.mark_for(:slow), @spot)
  }
}

fn dab() {
  demonstration.stop()
  studio.begin_stroke(brushes.chosen.mark_for(:dab), @spot)
  studio.finish_stroke()
}
