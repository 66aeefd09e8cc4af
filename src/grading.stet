// Grades a pick into a weight class, from 0 (tight) to 4 (poor).
import ./seismogram { Index }

pub type WeightClass = Int where 0 <= it <= 4

// The largest error, in samples, of each class from 0 to 3.
pub const bands = [1, 3, 6, 12]

pub fn weight_class(error: Size) -> WeightClass {
  claim (result == 0) == (error <= 1)
  claim (result == 1) == (2 <= error <= 3)
  claim (result == 2) == (4 <= error <= 6)
  claim (result == 3) == (7 <= error <= 12)
  claim (result == 4) == (error > 12)

  bands.count(widest => error > widest)
}

// A player's pick, beside the onset that it was meant to find.
pub data Grade { pick: Index, onset: Index }

pub fn Grade.error(self) -> Size { (@pick - @onset).abs() }

pub fn Grade.class(self) -> WeightClass {
  claim result == weight_class((@pick - @onset).abs())

  weight_class(@error())
}

// Nobody does better by picking further from the onset. So equal errors get the same class, whether
// they're early or late, and wherever the onset is.
pub proof fn closer_is_never_worse(closer: Grade, further: Grade) {
  require (closer.pick - closer.onset).abs() <= (further.pick - further.onset).abs()

  claim closer.class() <= further.class()
}
