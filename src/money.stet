// Exact amounts of money. Money that comes in is positive, and money that goes out is negative.

pub type Money = Decimal(2)

// What one line or one typed balance can hold. The limit leaves room to add up millions of them.
pub type Amount = Money where -9_999_999_999.99 <= it <= 9_999_999_999.99

const currency_signs: [Str; 3] = ["$", "£", "€"]

pub fn format(money: Money) -> Text { money.text().with_commas() }

// Reads an amount as people and banks write it, such as 1,234.5, -$80 or (80.00). It never rounds,
// and refuses a comma in the wrong place, since 12,50 may well mean twelve and a half.
pub fn parse(written: Str) -> Amount? {
  (is_negative, unsigned) = split_sign(without_currency(written.trim()))
  (whole, fraction) = without_currency(unsigned).cut('.')
  cents = fraction else ""
  if not is_whole_number(whole) or not is_digits(cents) or cents.size > 2 { return none }
  if whole.is_empty() and cents.is_empty() { return none }

  units = try "{whole.replace(",", "")}{cents.pad_end(2, '0')}".to_int()
  Amount.of(Money.units(if is_negative { -units } else { units }))
}

fn split_sign(text: Str) -> (Bool, Str) {
  if text.strip_prefix("(") is some(rest) and rest.strip_suffix(")") is some(inside) {
    return (true, inside)
  }

  if text.strip_prefix("-") is some(rest) { (true, rest) } else { (false, text.trim_prefix("+")) }
}

fn without_currency(text: Str) -> Str {
  for sign in currency_signs {
    if text.strip_prefix(sign) is some(rest) { return rest }
  }

  text
}

fn is_digits(text: Str) -> Bool { text.bytes.all(byte => byte.is_digit()) }

fn is_whole_number(text: Str) -> Bool {
  (first, some(rest)) = text.cut(',') else return is_digits(text)
  is_digits(first)
    and 1 <= first.size <= 3
    and rest.split(',').all(group => is_digits(group) and group.size == 3)
}
