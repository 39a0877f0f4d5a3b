// What she has said about how her takings are paid in.
import unicode
import ./money { Money }
import ./wording

pub type Hundredths = Decimal(2)
pub type Percent = Hundredths where 0 <= it <= 20
pub type Words = Text where not it.is_empty()

pub data Rule { statement_words: Words, books_words: Words, lowest: Percent, highest: Percent }
  where lowest <= highest

pub fn Rule.lowest_fee(self, takings: Money) -> Money {
  takings.mul_div(@lowest.units, 100_00, :floor) else panic("a fee is less than its takings")
}

pub fn Rule.highest_fee(self, takings: Money) -> Money {
  takings.mul_div(@highest.units, 100_00, :ceiling) else panic("a fee is less than its takings")
}

// A rule as she has typed it.
pub data Draft {
  statement_words: Text = "",
  books_words: Text = "",
  lowest: Text = "",
  highest: Text = "",
}

pub table Mistake | message: Str {
  no_words        | "Give some words for the statement, and some for the books."
  bad_percent     | "A fee is from 0 to 20 percent, with two places at most."
  lowest_too_high | "The lowest fee is above the highest."
}

pub fn Draft.rule(self) -> Rule {
  (statement_words, books_words) = (read_words(@statement_words), read_words(@books_words))
  (lowest, highest) = (read_percent(@lowest), read_percent(@highest))
  if lowest > highest { fail Mistake.lowest_too_high }
  Rule { statement_words, books_words, lowest, highest }
}

fn read_words(typed: Str) -> Words {
  if wording.between_punctuation(typed).is_empty() { fail Mistake.no_words }
  Words.of(unicode.trim(typed)) else fail Mistake.no_words
}

fn read_percent(typed: Str) -> Percent {
  number = typed.trim().trim_suffix("%").trim()
  if not number.bytes.all(byte => byte.is_digit() or byte == '.') { fail Mistake.bad_percent }
  two_places = money.parse(number) else fail Mistake.bad_percent
  Percent.of(Hundredths.units(two_places.units)) else fail Mistake.bad_percent
}

pub fn Rule.summary(self) -> Text {
  "\"{@statement_words}\" pays out \"{@books_words}\", less {@lowest}% to {@highest}%"
}
