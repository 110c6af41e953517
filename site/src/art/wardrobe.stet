// What people wear. A figure's `look` always gives the same outfit.
import random

pub const cream: Literal = "#fff6e4"
pub const gold: Literal = "#f7bd2b"
pub const ink: Literal = "#2a1a16"
pub const straw: Literal = "#d9a441"
pub const leather: Literal = "#7a4326"

const skins: List<Literal> = ["#4a2a1c", "#5b3421", "#6c4028", "#7d4c2f"]

const deep_dyes: List<Literal> = [
  "#24407e", "#c9372c", "#12807a", "#7b3580", "#2f7fc1", "#3d8a3f", "#d6457b", "#e0661f",
]

const pale_dyes: List<Literal> = [cream, cream, gold, gold, "#8fd3e0", "#f6a3a0"]

pub type Dress = boubou | wrapper
pub type Headgear = cap | turban | straw_hat | headwrap | basin | firewood
pub type Print = dots | bands | zigzag

pub data Outfit {
  dress: Dress,
  headgear: Headgear,
  print: Print,
  skin: Literal,
  cloth: Literal,
  trim: Literal,
  stature: F64,
  has_baby: Bool,
  is_lively: Bool,
}

pub fn pick<T: Copy>(edit rng: random.Rng, choices: [T]) -> T { choices[rng.below(choices.size)] }

// A deep color, and a pale one that shows against it.
pub fn pick_dyes(edit rng: random.Rng) -> (Literal, Literal) {
  deep = pick(edit rng, deep_dyes)
  (deep, pick(edit rng, pale_dyes))
}

pub fn Outfit.new(look: u16, may_be_child: Bool = true) -> Outfit {
  var rng = random.new(look)
  dress = pick(edit rng, Dress.all)
  is_child = may_be_child and rng.chance(0.12)
  (deep, pale) = pick_dyes(edit rng)
  is_pale = rng.chance(0.25)
  headgear: List<Headgear> = match dress {
    :boubou => if is_child { [:cap] } else { [:cap, :turban, :straw_hat] }
    :wrapper => [:headwrap, :headwrap, :headwrap, :basin, :basin, :firewood]
  }

  Outfit {
    dress,
    headgear: pick(edit rng, headgear),
    print: pick(edit rng, Print.all),
    skin: pick(edit rng, skins),
    cloth: if is_pale { pale } else { deep },
    trim: if is_pale { deep } else { pale },
    stature: if is_child { 0.68 } else { 0.92 + 0.12 * rng.float() },
    has_baby: dress == :wrapper and not is_child and rng.chance(0.3),
    is_lively: rng.chance(0.55),
  }
}

// A seller is grown up, and has put down their load.
pub fn Outfit.for_seller(look: u16) -> Outfit {
  outfit = Outfit(look, may_be_child: false)
  if outfit.is_carrying() { Outfit { ..outfit, headgear: :headwrap } } else { outfit }
}

pub fn Outfit.is_carrying(self) -> Bool { @headgear is :basin | :firewood }

test "a look always gives the same outfit, whose trim shows against its cloth" (look: u16) {
  expect Outfit(look) == Outfit(look)
  expect Outfit(look).cloth != Outfit(look).trim
}
