// Short ways to write lines and reconciliations in tests.
import json { Json }
import random
import time { Date, YearMonth }
import ./entries { Entry, Side }
import ./money { Amount }
import ./payout_rules { Rule }
import ./reconciliation { Correction, Line, Reconciliation }

pub const november = YearMonth { year: 2026, month: 11 }
pub const december = YearMonth { year: 2026, month: 12 }

pub fn november_day(day: Int) -> Date { Date.of(2026, 11, day) else panic("November has that day") }

// Returns an entry for that day of November.
pub fn on(day: Int, amount: Amount, reference: Str = "", description: Str = "") -> Entry {
  Entry { date: november_day(day), reference, description, amount }
}

pub const till_cash = on(20, 80, "", "Till cash")

pub const card_rule = Rule {
  statement_words: "card settlement",
  books_words: "card takings",
  lowest: 1.70,
  highest: 1.80,
}

pub const cash_rule = Rule {
  statement_words: "counter deposit",
  books_words: "till cash",
  lowest: 0,
  highest: 0,
}

// It opens at 1,000.00. The statement's lines have the first indexes, and the books' follow them.
pub fn month_of(statement: [Entry], books: [Entry], rules: [Rule] = []) -> Reconciliation {
  Reconciliation.new(november, 1000, statement, books, rules)
}

// A month's file, as something other than the program might change it.
pub data MonthFile { month: YearMonth, opening: Amount, lines: List<Line>, rules: List<Rule> }
MonthFile is Json

pub fn MonthFile.of(work: Reconciliation) -> MonthFile {
  MonthFile { month: work.month, opening: work.opening, lines: work.lines, rules: work.rules }
}

pub fn MonthFile.read(self) -> Reconciliation {
  json.decode_saved<Reconciliation>(json.encode(self))
}

// An entry with so few possible values that generated ones often tie, match and make bundles.
pub data Crowded { day: Day, amount: Choice, reference: Choice }

type Day = Int where 1 <= it <= 12
type Choice = Size where it < 8

const amounts: [Amount; 8] = [12, 21, 9, 33, -12, -21, 42, 0]
const references: [Str; 8] = ["", "", "", "", "1", "2", "A", "A"]

pub fn Crowded.entry(self) -> Entry { on(@day, amounts[@amount], references[@reference]) }

pub fn crowded_month(statement: [Crowded], books: [Crowded]) -> Reconciliation {
  month_of(
    statement.first_items(6).map(each => each.entry()),
    books.first_items(9).map(each => each.entry()),
  )
}

// Something done to a line, which is picked by a number.
pub type Step =
  | label_a(u8)
  | label_b(u8)
  | outstanding(u8)
  | correct(u8, Choice)
  | correct_date(u8, Day)
  | add_beside(u8, Crowded)
  | carry_in(Side, Crowded)

// A month that's part of the way through, with every kind of line and mark.
pub data Worked { statement: [Crowded; 3], books: [Crowded; 4], steps: [Step; 8] }

pub fn Worked.month(self) -> Reconciliation {
  var work = crowded_month(@statement, @books)
  for step in @steps { step.apply(edit work) }
  work
}

pub fn Step.apply(self, edit work: Reconciliation) {
  count = work.lines.size
  match self {
    :label_a(pick) => work.set_mark(pick % count, :label("A"))
    :label_b(pick) => work.set_mark(pick % count, :label("B"))
    :outstanding(pick) => work.set_mark(pick % count, :outstanding)
    :correct(pick, amount) => if work.lines[pick % count].side is :books {
      work.accept(:correct(pick % count, Correction { amount: amounts[amount], reason: :by_hand }))
    }
    :correct_date(pick, day) => if work.lines[pick % count].side is :books {
      work.accept(:correct_date(pick % count, november_day(day)))
    }
    :add_beside(pick, added) => work.accept(:add_beside(pick % count, added.entry()))
    :carry_in(side, carried) => work.carry_in(side, carried.entry())
  }
}

const overlapping_rules: List<Rule> = [
  Rule { statement_words: "pay out", books_words: "card", lowest: 0, highest: 10 },
  Rule { statement_words: "Out", books_words: "CARD sales", lowest: 4.99, highest: 20 },
  Rule { statement_words: "pay", books_words: "sales", lowest: 0, highest: 0 },
]

const payout_amounts: List<Amount> = [0.1, 0.18, 0.19, 0.2, 0.27, 0.3, 0.38, 0.6, -0.1]
const takings_amounts: List<Amount> = [0.1, 0.1, 0.11, 0.2, 0.2, 0.3, -0.1, 0]
const payout_words: List<Text> = ["PAY OUT", "Pay-out 7", "PAY", "OUT PAY", "PAYOUT"]
const takings_words: List<Text> = ["Card sales", "Card sales", "Card", "Sales: card", "Cards"]

// Returns a month of so few cents that rounding matters, in which payouts are often rivals of each
// other, of pairs and of bundles. One line is marked already, one is carried in, and one has had
// its date corrected.
pub fn payout_month(seed: u64) -> Reconciliation {
  var rng = random.new(seed)
  statement = List.filled_by(3, _ => drawn(edit rng, 4, payout_amounts, payout_words))
  books = List.filled_by(5, _ => drawn(edit rng, 1, takings_amounts, takings_words))
  var work = month_of(statement, books, overlapping_rules.filter(_ => rng.below(3) > 0))
  work.carry_in(:books, drawn(edit rng, 1, takings_amounts, takings_words))
  work.set_mark(rng.below(9), if rng.below(2) == 0 { :outstanding } else { :label("M1") })
  work.accept(:correct_date(3 + rng.below(6), november_day(1 + rng.below(9))))
  work
}

fn drawn(edit rng: random.Rng, first_day: Int, choices: [Amount], words: [Text]) -> Entry {
  (day, amount) = (first_day + rng.below(9), choices[rng.below(choices.size)])
  (written, other) = (words[rng.below(words.size)], references[rng.below(8)])
  if rng.below(5) == 0 { on(day, amount, written, other) } else { on(day, amount, other, written) }
}

const slip_rule = Rule { statement_words: "out", books_words: "card", lowest: 0, highest: 15 }

// What one side's lines are drawn from.
pub data Pool { amounts: List<Amount>, references: List<Text>, descriptions: List<Text> = [""] }

// If it's begun, one line is marked already, and there may be a payout rule.
pub data Mix { statement: Pool, books: Pool, is_begun: Bool }

const mixed_references: List<Text> = ["", "", "S1", "S1", "7", "DD"]

// Its lines have other matches of every kind.
const every_kind = Mix {
  statement: Pool {
    amounts: [12, 21, 21, 24, -12],
    references: mixed_references,
    descriptions: ["", "", "Out", "Ref S1"],
  },
  books: Pool {
    amounts: [12, 12, 21, 24, -12],
    references: mixed_references,
    descriptions: ["", "", "Card", "Ref S1"],
  },
  is_begun: true,
}

// With no words and few references, it's full of twins and of bundles with one reference.
pub const mostly_twins = Mix {
  statement: Pool { amounts: [12, 21, 21, 24, 42], references: ["", "", "S1", "S2"] },
  books: Pool { amounts: [12, 12, 21, 24, -21], references: ["", "", "S1", "S2"] },
  is_begun: false,
}

// Returns a month in which lines often share a reference and are a slip apart.
pub fn mistyped_month(seed: u64, mix: Mix = every_kind) -> Reconciliation {
  var rng = random.new(seed)
  statement = List.filled_by(4, _ => mix.statement.draw(edit rng))
  books = List.filled_by(5, _ => mix.books.draw(edit rng))
  if not mix.is_begun { return month_of(statement, books) }

  var work = month_of(statement, books, if rng.below(2) == 0 { [slip_rule] } else { [] })
  work.set_mark(rng.below(9), if rng.below(3) == 0 { :label("A") } else { :outstanding })
  work
}

fn Pool.draw(self, edit rng: random.Rng) -> Entry {
  on(
    1 + rng.below(20),
    @amounts[rng.below(@amounts.size)],
    @references[rng.below(@references.size)],
    @descriptions[rng.below(@descriptions.size)],
  )
}
