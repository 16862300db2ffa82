// Finds by bisection the first number from low to high that's enough, or none if high isn't.
pub fn first_where(low: Int, high: Int, is_enough: fn(Int) -> Bool) -> Int? {
  if not is_enough(high) { return none }

  var from = low, to = high
  while from < to {
    middle = from + (to - from) / 2
    if is_enough(middle) { to = middle } else { from = middle + 1 }
  }

  to
}
