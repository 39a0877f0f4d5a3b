test "an accent or a vowel sign tells two references apart" {
  (one, other) = each(("é1", "e1"), ("e\u{301}1", "e1"), ("कि7", "का7"))
  expect reference_key(one) != reference_key(other)
}
