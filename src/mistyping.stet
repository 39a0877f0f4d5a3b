// The ways in which an amount gets mistyped.
import ./money { Amount, Money }
import ./reconciliation { Correction }

// Returns what may have been meant, if this amount was mistyped.
pub fn retypings(amount: Amount) -> List<Correction> {
  swapped_digits(amount).map(meant => Correction { amount: meant, reason: :swapped_digits })
    + [Correction { amount: -amount, reason: :reversed_sign }]
}

// Returns each amount that has two of these digits swapped. Nobody writes 015.00, so a swap can't
// put a zero in front, except in an amount such as 0.54.
fn swapped_digits(amount: Amount) -> List<Amount> {
  var digits = amount.units.abs().zero_pad(3).into_bytes(), found = List<Amount>()
  for first in 0..digits.size {
    for second in first + 1..digits.size {
      if digits[first] == digits[second] { continue }
      digits.swap(first, second)
      if digits[0] != '0' or digits.size == 3 {
        cents = digits.to_int() else panic("they're still digits")
        found.push(Money.units(cents * amount.units.sign()))
      }

      digits.swap(first, second)
    }
  }

  found
}
