import ./samples { card_rule }

fn with_fees(lowest: Str, highest: Str) -> Draft {
  Draft { statement_words: " card settlement", books_words: "card takings ", lowest, highest }
}

test "a rule is read as she'd type it" {
  expect with_fees(each("1.7", "1.70", " 1.70 %"), "1.8%").rule() == card_rule
}

test "every percentage from 0 to 20 can be typed" (percent: Percent) {
  rule = with_fees("{percent}", "{percent}").rule()
  expect rule.lowest == percent and rule.highest == percent
  expect with_fees("0", "20").rule().highest == 20
}

test "any other number is refused" {
  expect with_fees("1", "20.01").rule() fails :bad_percent
  expect with_fees("1.755", "2").rule() fails :bad_percent
  odd = each("", ".", "%", "-1", "(0)", "$2", "1,5", "1e1", "1.2.3", "two", "99999999999999999999")
  expect with_fees(odd, "20").rule() fails :bad_percent
  expect with_fees("0", odd).rule() fails :bad_percent
}

test "a lowest fee above the highest is refused" {
  expect with_fees("1.80", "1.70").rule() fails :lowest_too_high
}

test "a rule needs words for both lists" {
  nothing = each("", "  ", "\u{a0}", "* -")
  expect Draft { ..with_fees("1", "2"), statement_words: nothing }.rule() fails :no_words
  expect Draft { ..with_fees("1", "2"), books_words: nothing }.rule() fails :no_words
}
