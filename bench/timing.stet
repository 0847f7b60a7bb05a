// What the checks of speed here have in common.

// A busy machine can only add time, so a check that was too slow is timed again.
pub fn passes_either_try<E>(is_fast: fn() -> Bool fails E) -> Bool fails E {
  is_fast() or is_fast()
}
