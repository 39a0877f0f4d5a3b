expect format(-1234.5) == "-1,234.50"
expect format(0) == "0.00"

test "amounts are read as people write them" {
  expect parse(each("1234.5", " 1,234.50 ", "+1234.50", "$1,234.50", "£1234.5")) == 1234.50
  expect parse(each("-80", "(80.00)", "-$80", "$-80.", "(€80)")) == -80
  expect parse(".05") == 0.05
}

test "an amount that's unclear is refused, and never rounded" {
  expect parse(each("", ".", "-", "12,50", "1,23,456", ",123", "1.234", "1.2.3")) is none
  expect parse(each("--5", "(-5)", "(5", "1 000", "1e3", "5 CR", "1.-5")) is none
}

test "an amount has to be under ten billion" {
  expect parse("9,999,999,999.99") == 9_999_999_999.99
  expect parse(each("10,000,000,000", "-10000000000", "99999999999999999999999")) is none
}

test "an amount reads back as it's shown" (amount: Amount) {
  expect parse(format(amount)) == amount
}
