// The growing end of a root.
import ./supplies { Supplies }

// A main root grows from the seed, and each of the others branches from the one before it.
pub type Rank = main | side | fine | hair

pub const max_vigor = 10_000
pub type Vigor = Int where 1 <= it <= max_vigor

pub data Tip {
  segment: Size? = none,  // The segment at whose end it sits, or none while it's in the seed.
  rank: Rank = :main,
  heading: F32 = 0.0,  // In radians, clockwise from the right.
  vigor: Vigor = 1,  // How strongly it draws on the plant's sugar, whatever it has found.
  found: Supplies = Supplies {},  // What it has drunk lately.
}
