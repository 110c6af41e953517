// People stand with their feet at the origin. One in profile is drawn facing right, and mirrored.
import ../ground { Side }
import ./wardrobe { Outfit, Print, cream, gold, ink, leather, straw }

pub type Pose = standing | walking | talking | sitting

pub view Person(outfit: Outfit, pose: Pose, facing: Side) {
  is_profile = facing is :left | :right
  flip = if facing == :left { -1.0 } else { 1.0 }

  <g
    class="person"
    transform="scale({(outfit.stature * flip).to_fixed(2)} {outfit.stature.to_fixed(2)})"
  >
    if pose == :sitting {
      <path fill={outfit.cloth} d="M-12 -20Q-26 -12 -22 0H24Q28 -14 12 -20Z"/>
    } else {
      <path stroke={outfit.skin} stroke-width="4" d={legs(pose, is_profile)}/>
      <Hem outfit={outfit} is_swinging={pose == :walking and is_profile}/>
    }
    <g transform={if pose == :sitting { "translate(0 27)" } else { none }}>
      <Torso outfit={outfit} facing={facing}/>
      <Head outfit={outfit} facing={facing}/>
      if outfit.has_baby and facing != :near { <Baby outfit={outfit} is_profile={is_profile}/> }
      <Arms outfit={outfit} pose={pose} is_profile={is_profile}/>
    </g>
  </g>
}

table legs(pose: Pose, is_profile: Bool) -> Str {
  :walking | true  => "M-5 -14L-13 -5l4 4M5 -14L11 -2l6 -1"
  :walking | false => "M-5 -14V-6M5 -14V0"
  _        | true  => "M-4 -14V-2h4M5 -14V-2h5"
  _        | false => "M-5 -14V-2h-3M5 -14V-2h3"
}

table motif(print: Print) -> Str {
  :dots   => "M-6 -36h.1M4 -36h.1M-1 -29h.1M8 -29h.1M-9 -29h.1M-6 -22h.1M4 -22h.1M-1 -15h.1M8 -15h.1M-9 -15h.1"
  :bands  => "M-10 -34H10M-11 -24H11M-11 -15H11"
  :zigzag => "M-10 -29l5 -5l5 5l5 -5l5 5M-10 -16l5 -5l5 5l5 -5l5 5"
}

// The clothes from the waist down.
view Hem(outfit: Outfit, is_swinging: Bool) {
  match outfit.dress {
    :boubou => <path
      fill={outfit.cloth}
      d={
        if is_swinging {
          "M-13 -46Q-15 -26 -22 -13Q0 -6 17 -12L13 -46Z"
        } else {
          "M-13 -46L-17 -9H17L13 -46Z"
        }
      }
    />
    :wrapper => {
      <path fill={outfit.cloth} d="M-10 -46Q-16 -34 -13 -9H13Q15 -32 10 -46Z"/>
      <path
        stroke={outfit.trim}
        stroke-width={if outfit.print == :dots { 4.5 } else { 2.8 }}
        d={motif(outfit.print)}
      />
    }
  }
  <path fill={ink} fill-opacity="0.16" d="M7 -44L4 -10h9Z"/>
}

view Torso(outfit: Outfit, facing: Side) {
  is_wide = outfit.dress == :boubou and facing is :near | :far

  <path
    fill={outfit.cloth}
    d={
      if is_wide {
        "M-6 -70Q-17 -68 -19 -40H19Q17 -68 6 -70Z"
      } else {
        "M-5 -70Q-14 -68 -13 -43H13Q13 -68 5 -70Z"
      }
    }
  />
  if outfit.dress == :wrapper {
    <path fill={outfit.trim} d="M-13 -47H13v5H-13Z"/>
  } else if facing != :far {
    <path
      class="bib"
      fill={outfit.trim}
      d={
        if facing == :near {
          "M-7 -69H7L5 -54L0 -47L-5 -54Z"
        } else {
          "M1 -70H5Q11 -68 12 -51L5 -56Z"
        }
      }
    />
  }
}

// The upper arm, in its sleeve, and then the forearm.
table Arm  | sleeve: Str  | forearm: Str {
  hanging  | "M0 0L2 12"  | "M2 12L2 25"
  swinging | "M0 0L-3 11" | "M-3 12L8 22"
  offering | "M0 0L6 10"  | "M7 11L19 2"
  raised   | "M0 0L8 -7"  | "M8 -7L13 -15L8 -31"
}

fn leading_arm(outfit: Outfit, pose: Pose) -> Arm {
  if outfit.is_carrying() and outfit.is_lively { return :raised }
  match pose {
    :walking => :swinging
    :talking => :offering
    :standing | :sitting => if outfit.is_lively { :offering } else { :hanging }
  }
}

view Arms(outfit: Outfit, pose: Pose, is_profile: Bool) {
  <Limb
    outfit={outfit}
    arm={leading_arm(outfit, pose)}
    at={if is_profile { "translate(2 -63)" } else { "translate(11 -63)" }}
  />
  if not is_profile {
    <Limb outfit={outfit} arm={:hanging} at="translate(-11 -63) scale(-1 1)"/>
  }
}

view Limb(outfit: Outfit, arm: Arm, at: Str) {
  <path transform={at} stroke={outfit.skin} stroke-width="4" d={arm.forearm}/>
  <path transform={at} stroke={outfit.cloth} stroke-width="7.5" d={arm.sleeve}/>
}

view Head(outfit: Outfit, facing: Side) {
  nose = if facing is :left | :right { "M6 -82l4 5l-4 2Z" } else { "" }

  <path class="head" fill={outfit.skin} d="M-3 -68v-4a7.5 8 0 1 1 6 0v4q-3 3 -6 0Z{nose}"/>
  match facing {
    :far => <path class="hair" fill={ink} d="M-6.5 -76a7.5 8 0 1 1 13 0q-6 4 -13 0Z"/>
    :near => if outfit.dress == :wrapper {
      <path stroke={gold} stroke-width="4" d="M-8 -75h.1M8 -75h.1"/>
    }
    else => if outfit.dress == :wrapper { <circle cx="-1" cy="-75" r="2" fill={gold}/> }
  }
  <Headgear outfit={outfit}/>
}

view Headgear(outfit: Outfit) {
  match outfit.headgear {
    :cap => <path fill={outfit.trim} d="M-7.5 -82l1 -8q6 -2 13 0l1 8Z"/>
    :turban => <path fill={outfit.trim} d="M9 -82q2 -11 -9 -11t-10 12l-2 18l6 -3l1 -14Z"/>
    :headwrap => <path fill={outfit.trim} d="M8 -83q5 -12 -6 -13l-13 -5l3 7l-8 1l7 5l1 10Z"/>
    :straw_hat => {
      <path fill={straw} d="M-17 -81L0 -97L17 -81Z"/>
      <path fill={leather} d="M-6 -91l4 -6v-4h4v4l4 6ZM-17 -81l2 -2h30l2 2Z"/>
    }
    :basin => {
      <path
        stroke={if outfit.print == :dots { "#4c9a3f" } else { "#ee7f1d" }}
        stroke-width="8"
        d="M-9 -99h.1M0 -102h.1M9 -99h.1M-3 -98h6"
      />
      <path fill={outfit.trim} d="M-17 -98H17q-2 10 -11 12l2 4H-8l2 -4q-9 -2 -11 -12Z"/>
    }
    :firewood => {
      <path
        stroke={leather}
        stroke-width="3"
        d="M-22 -89L21 -92M-20 -94L23 -96M-22 -99L19 -98M-17 -91L22 -88"
      />
      <path fill={outfit.trim} d="M-8 -82l2 -5h4v-14h4v14h4l2 5Z"/>
    }
  }
}

view Baby(outfit: Outfit, is_profile: Bool) {
  x = if is_profile { -13 } else { 0 }

  <circle cx={x} cy="-64" r="5" fill={outfit.skin}/>
  <ellipse cx={x} cy="-52" rx="9" ry="9.5" fill={outfit.trim}/>
}

pub view Goat(facing: Side) {
  <g class="goat" transform={if facing == :left { "scale(-1 1)" } else { none }}>
    <path
      stroke={leather}
      stroke-width="3"
      d="M-12 -18l-4 17M-9 -18l2 17M6 -18l-2 17M9 -18l5 17M-16 -28l-4 -6M13 -42q-1 -7 -7 -7"
    />
    <path fill={cream} d="M-17 -29Q-4 -32 6 -30L10 -40L17 -36L12 -16Q-4 -11 -17 -17Z"/>
    <path
      fill={leather}
      d="M9 -42q6 -3 9 1l6 7l-3 3l-8 -3l-3 5l-4 -2ZM-12 -30h11q0 10 -6 10t-5 -10Z"
    />
  </g>
}
