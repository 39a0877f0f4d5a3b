// A December that was begun from November, and a November that may have been changed since.
import ./carry
import ./entries { Entry }
import ./money { Amount }
import ./plain
import ./reconciliation { Reconciliation }
import ./samples { Crowded, MonthFile, Step, Worked, december }

// What may happen to November's file. Some of these leave all that December took from it alone.
pub type Revision =
  | untouched
  | reverse_rows
  | rework(Step)
  | change_opening
  | clear_mark(u8)
  | repeat_line(u8)
  | reword_line(u8)

pub data TwoMonths {
  first: Worked,
  revision: Revision,
  gap: i8?,
  receipt: Crowded,
  steps: [Step; 3],
}

// November as December was begun from it.
fn TwoMonths.original(self) -> Reconciliation {
  var work = @first.month()
  (lines, unsettled) = (copy work.lines, plain.unsettled(work))
  for index, line in lines {
    if unsettled.has(line) { work.set_mark(index, :outstanding) }
  }

  work
}

pub fn TwoMonths.december(self) -> Reconciliation {
  var work = carry.next_month(@original(), december, [@receipt.entry()], [@receipt.entry()])
  if @gap is some(gap) {
    carry.allow_for_books_opening(edit work, work.opening_on(:books) + Amount.units(gap))
  }

  for step in @steps {
    if step is not :carry_in(_, _) { step.apply(edit work) }
  }

  work
}

pub fn TwoMonths.november(self) -> Reconciliation {
  var work = @original()
  if @revision is :rework(step) { step.apply(edit work) }
  var file = MonthFile.of(work)
  count = work.lines.size
  match @revision {
    :untouched | :rework(_) => {}
    :reverse_rows => file.lines.reverse()
    :change_opening => file.opening += 0.01
    :clear_mark(pick) => file.lines[pick % count].mark = :blank
    :repeat_line(pick) => file.lines.push(work.lines[pick % count])
    :reword_line(pick) => file.lines[pick % count].entry.description = "Reworded"
  }

  file.read()
}

fn handed_on(work: Reconciliation) -> List<Text> {
  balances = ["{plain.closing(work, :statement)} {plain.closing(work, :books)}"]
  items = plain.outstanding(work).map(
    line => "{line.side} {Entry { ..line.entry, date: plain.date(line), amount: plain.amount(line) }}"
  )
  balances + items.sorted()
}

// It compares the two Novembers, and never looks at December, as the program has to.
pub fn TwoMonths.still_join(self) -> Bool { handed_on(@original()) == handed_on(@november()) }
