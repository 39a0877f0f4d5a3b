// Short ways to write lines and reconciliations in tests.
import time { Date, YearMonth }
import ./entries { Entry }
import ./money { Amount }
import ./reconciliation { Reconciliation }

pub const november = YearMonth { year: 2026, month: 11 }

// Returns an entry for that day of November.
pub fn on(day: Int, amount: Amount, reference: Str = "", description: Str = "") -> Entry {
  date = Date.of(2026, 11, day) else panic("November has that day")
  Entry { date, reference, description, amount }
}

// It opens at 1,000.00. The statement's lines have the first indexes, and the books' follow them.
pub fn month_of(statement: [Entry], books: [Entry]) -> Reconciliation {
  Reconciliation.new(november, 1000, statement, books)
}
