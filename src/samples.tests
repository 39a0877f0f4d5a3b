// Short ways to write lines and reconciliations in tests.
import time { Date, YearMonth }
import ./entries { Entry, Side }
import ./money { Amount }
import ./payout_rules { Rule }
import ./reconciliation { Correction, Reconciliation }

pub const november = YearMonth { year: 2026, month: 11 }

// Returns an entry for that day of November.
pub fn on(day: Int, amount: Amount, reference: Str = "", description: Str = "") -> Entry {
  date = Date.of(2026, 11, day) else panic("November has that day")
  Entry { date, reference, description, amount }
}

pub const card_rule = Rule {
  statement_words: "card settlement",
  books_words: "card takings",
  lowest: 1.70,
  highest: 1.80,
}

pub const cash_rule = Rule {
  statement_words: "counter deposit",
  books_words: "till cash",
  lowest: 0,
  highest: 0,
}

// It opens at 1,000.00. The statement's lines have the first indexes, and the books' follow them.
pub fn month_of(statement: [Entry], books: [Entry], rules: [Rule] = []) -> Reconciliation {
  Reconciliation.new(november, 1000, statement, books, rules)
}

// An entry with so few possible values that generated ones often tie, match and make bundles.
pub data Crowded { day: Day, amount: Choice, reference: Choice }

type Day = Int where 1 <= it <= 12
type Choice = Size where it < 8

const amounts: [Amount; 8] = [12, 21, 9, 33, -12, -21, 42, 0]
const references: [Str; 8] = ["", "", "", "", "1", "2", "A", "A"]

pub fn Crowded.entry(self) -> Entry { on(@day, amounts[@amount], references[@reference]) }

pub fn crowded_month(statement: [Crowded], books: [Crowded]) -> Reconciliation {
  month_of(
    statement.first_items(6).map(each => each.entry()),
    books.first_items(9).map(each => each.entry()),
  )
}

// Something done to a line, which is picked by a number.
pub type Step =
  | label_a(u8)
  | label_b(u8)
  | outstanding(u8)
  | correct(u8, Choice)
  | add_beside(u8, Crowded)
  | carry_in(Side, Crowded)

// A month that's part of the way through, with every kind of line and mark.
pub data Worked { statement: [Crowded; 3], books: [Crowded; 4], steps: [Step; 8] }

pub fn Worked.month(self) -> Reconciliation {
  var work = crowded_month(@statement, @books)
  for step in @steps { step.apply(edit work) }
  work
}

pub fn Step.apply(self, edit work: Reconciliation) {
  count = work.lines.size
  match self {
    :label_a(pick) => work.set_mark(pick % count, :label("A"))
    :label_b(pick) => work.set_mark(pick % count, :label("B"))
    :outstanding(pick) => work.set_mark(pick % count, :outstanding)
    :correct(pick, amount) => if work.lines[pick % count].side is :books {
      work.accept(:correct(pick % count, Correction { amount: amounts[amount], reason: :by_hand }))
    }
    :add_beside(pick, added) => work.accept(:add_beside(pick % count, added.entry()))
    :carry_in(side, carried) => work.carry_in(side, carried.entry())
  }
}
