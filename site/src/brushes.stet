// The choice of brush. The first reads the pace of the hand, and the others ignore it.
import icons { Icon }
import ./gesture { Pace }
import ./stroke { Mark }

pub table Brush | label: Str | mark: Mark? {
  by_pace       | "By pace"  | none
  stalls        | "Stalls"   | :stalls
  walkers       | "Walkers"  | :walkers
  groups        | "Groups"   | :groups
  eraser        | "Eraser"   | :eraser
  lane          | "Lane"     | :lane
  sand          | "Sand"     | :sand
  turn          | "Turn"     | :turn
}

pub var chosen = Brush.by_pace

pub fn choose(brush: Brush) { @chosen = brush }

pub fn Brush.mark_for(self, pace: Pace) -> Mark { @mark else mark_by_pace(pace) }

// For the other brushes, a small slip counts as a dab.
pub fn Brush.follows_every_move(self) -> Bool { self is :eraser | :lane | :sand }

table mark_by_pace(pace: Pace) -> Mark {
  :slow  => :stalls
  :quick => :walkers
  :dab   => :groups
}

pub view BrushPicker() {
  <fieldset class="brushes">
    <legend>"Brush"</legend>
    for brush in Brush.all {
      <label class="choice">
        <input
          type="radio"
          name="brush"
          aria-label={brush.label}
          checked={brush == @chosen}
          on.change={choose(brush)}
        />
        <Icon
          name={match brush {
            :by_pace => icons.brush
            :stalls => icons.store
            :walkers => icons.footprints
            :groups => icons.users
            :eraser => icons.eraser
            :lane => icons.route
            :sand => icons.brush_cleaning
            :turn => icons.rotate_cw
          }}
        />
        {brush.label}
        if brush == :by_pace {
          <small>"Slow for stalls, quick for walkers, and a dab for a chatting group."</small>
        }
      </label>
    }
  </fieldset>
}
