// Short ways to write lines and reconciliations in tests.
import time { Date, YearMonth }
import ./entries { Entry }
import ./money { Amount }
import ./reconciliation { Reconciliation }

pub const november = YearMonth { year: 2026, month: 11 }

// Returns an entry for that day of November.
pub fn on(day: Int, amount: Amount, reference: Str = "", description: Str = "") -> Entry {
  date = Date.of(2026, 11, day) else panic("November has that day")
  Entry { date, reference, description, amount }
}

// It opens at 1,000.00. The statement's lines have the first indexes, and the books' follow them.
pub fn month_of(statement: [Entry], books: [Entry]) -> Reconciliation {
  Reconciliation.new(november, 1000, statement, books)
}

// An entry with so few possible values that generated ones often tie, match and make bundles.
pub data Crowded { day: Day, amount: Choice, reference: Choice }

type Day = Int where 1 <= it <= 12
type Choice = Size where it < 8

const amounts: [Amount; 8] = [12, 21, 9, 33, -12, -21, 42, 0]
const references: [Str; 8] = ["", "", "", "", "1", "2", "A", "A"]

pub fn Crowded.entry(self) -> Entry { on(@day, amounts[@amount], references[@reference]) }

pub fn crowded_month(statement: [Crowded], books: [Crowded]) -> Reconciliation {
  month_of(
    statement.first_items(6).map(each => each.entry()),
    books.first_items(9).map(each => each.entry()),
  )
}
