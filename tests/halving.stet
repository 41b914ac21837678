// Random boxes seldom graze, so some tests search for the place where one only just does.

// Two values of a margin or a gap, on either side of the place where a touch begins.
pub data Graze { clear: F64, touching: F64 }

// Halves the distance between the two, some number of times.
pub fn Graze.narrowed<E>(self, halvings: Size, is_clear: fn(F64) -> Bool fails E) -> Graze fails E {
  var clear = @clear, touching = @touching
  for _ in 0..halvings {
    middle = (clear + touching) / 2.0
    if is_clear(middle) { clear = middle } else { touching = middle }
  }

  Graze { clear, touching }
}
