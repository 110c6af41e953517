// Tells a dab, a slow stroke and a quick one apart. Lengths are in pixels of the screen and times
// in milliseconds, since it's the hand that is slow or quick, however large the picture is.
import ./shapes { Point }

const dab_radius = 12.0
const quick_speed = 0.45

// Anything less is the tremor of a resting hand, until it adds up.
const least_move = 3.0

// A stroke is judged once it has lasted this long or gone this far. It then keeps its pace, since
// every hand slows down before it stops.
const judging_time = 150.0
const judging_length = 90.0

pub type Pace = dab | slow | quick

// The clock runs from when the pointer leaves the dab's circle until its latest move, so a pause at
// either end doesn't count.
pub type Gesture { last: Point, set_off_at: F64? = none, elapsed: F64 = 0.0, length: F64 = 0.0 }

pub fn Gesture.new(start: Point) -> Gesture { Gesture { last: start } }

// Returns none while it's too soon to tell.
pub fn Gesture.move_to(edit self, point: Point, time: F64) -> Pace? {
  step = (point - @last).length()
  if step < least_move { return none }
  if @set_off_at is some(start) {
    @elapsed = time - start
  } else {
    if step <= dab_radius { return none }
    @set_off_at = time
    @length = -dab_radius
  }

  @length += step
  @last = point
  if @elapsed < judging_time and @length < judging_length { return none }
  @pace()
}

// The pace of a gesture that ended before it was judged. A dab may have slipped a little.
pub fn Gesture.lift(self) -> Pace {
  if @length < dab_radius { :dab } else { @pace() }
}

fn Gesture.pace(self) -> Pace {
  if @length >= quick_speed * @elapsed { :quick } else { :slow }
}
