// Paints a market while you watch, with the same strokes that a hand would make.
import ./ground { Cell }
import ./stroke { Mark }
import ./studio

// Each stroke goes through its points, which are a column and a row.
const script: List<(Mark, List<(Int, Int)>)> = [
  (:stalls, [(-25, 36), (-4, 36)]),
  (:stalls, [(4, 36), (25, 36)]),
  (:stalls, [(-18, 24), (-5, 24)]),
  (:stalls, [(6, 22), (18, 22)]),
  (:stalls, [(-15, 8), (-6, 8)]),
  (:stalls, [(14, 10), (14, 4)]),
  (:walkers, [(0, 1), (1, 14), (-1, 27), (0, 39)]),
  (:walkers, [(21, 16), (11, 14), (4, 10)]),
  (:walkers, [(-21, 18), (-3, 17)]),
  (:walkers, [(-23, 30), (23, 30)]),
  (:walkers, [(-14, 1), (-9, 2)]),
  (:groups, [(7, 3)]),
  (:groups, [(-4, 2)]),
]

pub action play() {
  skip if running

  for (mark, points) in script {
    await perform(mark, points.map(((column, row)) => Cell { column, row }))
    await sleep(250ms)
  }

  studio.point_at(none)
}

// Leaves what has been painted so far.
pub fn stop() {
  if not play.running { return }
  play.stop()
  studio.finish_stroke()
  studio.point_at(none)
}

// Otherwise each of its saves would drop a stroke in the tab that the sketcher has gone to.
task stop_on_leaving {
  loop {
    await Window.wait_for(["blur"])
    stop()
  }
}

fn perform(mark: Mark, points: [Cell]) {
  studio.point_at(points[0])
  studio.begin_stroke(mark, points[0])
  for i in 1..points.size {
    for cell in points[i - 1].line_to(points[i]) {
      await sleep(if mark == :stalls { 45ms } else { 12ms })
      studio.point_at(cell)
      studio.sweep(cell)
    }
  }

  studio.finish_stroke()
}
