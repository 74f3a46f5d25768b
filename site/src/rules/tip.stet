// The growing end of a root.
import ./supplies { Supplies }

pub const max_vigor = 100_000
pub type Vigor = Int where 1 <= it <= max_vigor

// A main root grows from the seed, and each of the others branches from the one before it. A root
// grows `step` millimeters at a time, and each step uses up one part in `stamina` of its vigor.
pub table Rank | step: F32 | vigor: Vigor | stamina: Int | branch: Rank? {
  main         | 3.2       | 100_000      | 60           | :side
  side         | 3.2       | 9000         | 21           | :fine
  fine         | 2.5       | 1300         | 7            | :hair
  hair         | 1.8       | 600          | 3            | none
}

pub data Tip {
  segment: Size? = none,  // The segment at whose end it sits, or none while it's in the seed.
  rank: Rank = :main,
  heading: F32 = 0.0,  // In radians, clockwise from the right.
  vigor: Vigor = 1,  // How strongly it draws on the plant's sugar, whatever it has found.
  found: Supplies = Supplies {},  // What it has drunk or tasted lately.
  purse: Size = 0,  // The sugar that it has saved toward its next step.
  steps: Size = 0,
  moved_at: Size = 0,  // The plant's age when the tip budded or last grew.
}

pub fn Tip.advance(edit self, segment: Size, heading: F32, age: Size) {
  (@segment, @heading, @moved_at) = (segment, heading, age)
  @steps += 1
  @vigor -= @vigor / @rank.stamina
}
