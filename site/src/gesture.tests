// Moves through these positions, one every 20 ms after a pause, and then lifts.
fn pace_of(xs: [F64], pause: F64 = 0.0) -> Pace {
  var gesture = Gesture(Point { x: 0.0, y: 0.0 }), time = pause
  for x in xs {
    time += 20.0
    if gesture.move_to(Point { x, y: 0.0 }, time) is some(pace) { return pace }
  }

  gesture.lift()
}

test "a press is a dab, even if it's long or the hand slips" {
  expect pace_of([], pause: 2000.0) == :dab
  expect pace_of(List.filled_by(40, i => F64(i % 3) * 4.0)) == :dab
  expect pace_of([9.0, 18.0]) == :dab
}

test "350 pixels a second is slow, and 600 is quick" {
  expect pace_of(shapes.spaced(7.0, 350.0, 50)) == :slow
  expect pace_of(shapes.spaced(12.0, 600.0, 50)) == :quick
}

test "a pause before a flick doesn't make it slow" {
  expect pace_of([20.0, 50.0], pause: 1500.0) == :quick
}

test "a scribble is quick, though it gets nowhere" {
  expect pace_of(List.filled_by(20, i => F64(i % 2) * 20.0)) == :quick
}

fn steadily(pixels_a_second: Int) -> List<F64> {
  List.filled_by(100, i => F64((i + 1) * pixels_a_second) / 50.0)
}

// In between, it depends on how far the first move overshoots the dab's circle.
test "every steady speed up to 400 pixels a second is slow, and every one over 450 is quick" {
  for speed in 20..=400 { expect pace_of(steadily(speed)) == :slow }
  for speed in 451..=6000 { expect pace_of(steadily(speed)) == :quick }
}

type Pixels = Int where 0 <= it <= 60
type Strides = List<Pixels> where it.size <= 8
type Tremor = Int where -1 <= it <= 1

test "once the hand has stopped, neither resting nor trembling changes what it made" (
  strides: Strides,
  tremors: List<Tremor>,
) {
  var gesture = Gesture(Point { x: 0.0, y: 0.0 }), x = 0.0, time = 0.0
  for stride in strides {
    (x, time) = (x + F64(stride), time + 20.0)
    if gesture.move_to(Point { x, y: 0.0 }, time) is not none { return }
  }

  made = gesture.lift()
  for tremor in tremors {
    time += 100.0
    expect (gesture.move_to(Point { x, y: F64(tremor) }, time) else made) == made
  }

  expect gesture.lift() == made
}
