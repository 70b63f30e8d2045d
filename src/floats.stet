// Floating point that the search's guesses share.

// Multiplies each amount by the factor for its position, and adds those to `start` in order.
// `math.dot` adds in another order, which rounds differently and could change a search's blend.
pub fn sum_of_products<N: Number>(amounts: [N], factor: fn(Int) -> F64, start: F64 = 0.0) -> F64 {
  var sum = start
  for at, amount in amounts { sum += F64(amount) * factor(at) }
  sum
}
