test "any two digits may be swapped, but not to put a zero in front" {
  expect swapped_digits(-1.23) == [-2.13, -3.21, -1.32]
  expect swapped_digits(10.50) == [50.10, 15.00, 10.05]
  expect swapped_digits(0.05) == [5.00, 0.50]
  expect swapped_digits(7.77).is_empty()
}

test "a swap can always be swapped back, and is out by a multiple of nine" (amount: Amount) {
  for meant in swapped_digits(amount) {
    expect swapped_digits(meant).has(amount) and (meant - amount).units % 9 == 0
  }
}
