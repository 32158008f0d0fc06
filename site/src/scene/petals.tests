test "petals are drawn shut exactly when the rules say that the flower is closed" (
  from: Bloom,
  to: Bloom,
) {
  expect look_between(from, to, 1.0).openness == (if to.is_closed { 0.0 } else { 1.0 })
  expect (look_between(from, to, 0.35).openness == 0.0) == (from.is_closed and to.is_closed)
}
