test "equal weights lose nothing, and uneven ones do" {
  expect effective_size([0.5, 0.5, 0.5, 0.5]) == 4.0
  expect effective_size([1, 3]) == 1.6
}
