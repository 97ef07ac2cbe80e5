import math { tau }

test "the quick sine is close to the true one" (thousandths: i16) {
  phase = F64(thousandths) / 1000.0
  expect sine(phase).is_near((phase * tau).sin(), 0.0011)
}
