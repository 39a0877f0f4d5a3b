// The only ways in which the books can change. The entry as it was first written is always kept.
part of reconciliation

pub table Reason | title: Str {
  swapped_digits | "Swapped digits"
  reversed_sign  | "Reversed sign"
  duplicate      | "Duplicate"
  by_hand        | "Wrong amount"
}

// A new amount, and why. A duplicate is struck out by correcting it to 0.
pub data Correction { amount: Amount, reason: Reason }

// A line is named by its index. Making a Change does nothing until it's accepted.
pub type Change =
  | correct(Size, Correction)
  | correct_date(Size, Date)
  // Adds an entry that the books lack, such as a bank's fee, with the same label as that line.
  | add_beside(Size, Entry)
  // Takes back a line's corrections, or an entry that was added.
  | withdraw(Size)
  // Makes each a match, with an entry for its fee if it has one.
  | match_payouts(List<Payout>)
  // Takes out the fee that has this label, and frees the other lines.
  | withdraw_fee(Label)

pub spec fn Change.withdrawn_fee(self) -> Label? {
  if self is :withdraw_fee(label) { label } else { none }
}

pub fn Reconciliation.allows(self, change: Change) -> Bool {
  match change {
    :correct(index, _) | :correct_date(index, _) | :withdraw(index) =>
      index < @lines.size and @lines[index].side is :books and not @is_locked(@lines[index].mark)
    :add_beside(index, _) => index < @lines.size and not @is_locked(@lines[index].mark)
    :match_payouts(payouts) => payouts.all(payout => payout.is_within(@lines))
    :withdraw_fee(label) => @is_locked(:label(label))
  }
}

pub fn Line.has_new_amount(self) -> Bool { @origin is :added | :fee or @correction is not none }

pub fn Line.is_changed(self) -> Bool { @has_new_amount() or @corrected_date is not none }

// Returns what was there before its corrections, such as "2026-11-24 and 120.00".
pub fn Line.first_written(self) -> Text? {
  match (@corrected_date, @correction) {
    (none, none) => none
    (none, some(_)) => money.format(@entry.amount)
    (some(_), none) => "{@entry.date}"
    (some(_), some(_)) => "{@entry.date} and {money.format(@entry.amount)}"
  }
}

pub spec fn statement_of(lines: [Line]) -> [Entry] {
  lines.filter(line => line.side is :statement).map(line => line.entry)
}

// Going from `was` to `now` makes this change, and no other.
pub spec fn is_made(change: Change, was: [Line], now: [Line]) -> Bool {
  match change {
    :correct(index, correction) => is_amended(was, now, index, correction)
    :correct_date(index, date) => is_redated(was, now, index, date)
    :add_beside(index, entry) => is_added_beside(was, now, index, entry)
    :withdraw(index) if index < was.size and was[index].origin is :added =>
      now == was.without(index)
    :withdraw(index) => is_restored(was, now, index)
    :match_payouts(payouts) => are_paid_out(payouts, was, now)
    :withdraw_fee(label) => is_fee_withdrawn(label, was, now)
  }
}

// One line gets that correction, or is left with none if its amount is the one first written. It
// keeps a label unless it's struck out, and loses any other mark.
spec fn is_amended(was: [Line], now: [Line], index: Size, wanted: Correction) -> Bool {
  if index >= was.size or now.size != was.size { return false }
  (before, after) = (was[index], now[index])
  correction: Correction? = if wanted.amount == before.entry.amount { none } else { wanted }
  is_struck_out = wanted.amount == 0
  mark: Mark = if before.mark is :label(_) and not is_struck_out { before.mark } else { :blank }
  after == Line { ..before, correction, mark }
    and after.amount() == wanted.amount
    and now == was.with_item_at(index, after)
}

// One line gets that date, which is no correction if it's the one first written.
spec fn is_redated(was: [Line], now: [Line], index: Size, date: Date) -> Bool {
  if index >= was.size or now.size != was.size { return false }
  (before, after) = (was[index], now[index])
  after == Line { ..before, corrected_date: after.corrected_date }
    and after.date() == date
    and (after.corrected_date is none) == (date == before.entry.date)
    and now == was.with_item_at(index, after)
}

// One line goes back to the date and the amount first written. It keeps its mark, unless it was
// outstanding at a corrected amount.
spec fn is_restored(was: [Line], now: [Line], index: Size) -> Bool {
  if index >= was.size or now.size != was.size { return false }
  (before, after) = (was[index], now[index])
  loses_mark = before.mark is :outstanding and before.correction is not none
  mark: Mark = if loses_mark { :blank } else { before.mark }
  after == Line { ..untouched(before.side, before.entry, before.origin), mark }
    and after.amount() == before.entry.amount
    and after.date() == before.entry.date
    and now == was.with_item_at(index, after)
}

// The entry goes at the end of the books. It shares that line's label, or else one that's new.
spec fn is_added_beside(was: [Line], now: [Line], index: Size, entry: Entry) -> Bool {
  if index >= was.size or now.size != was.size + 1 { return false }
  (before, mark) = (was[index], now[index].mark)
  added = Line { side: :books, entry, origin: :added, mark }
  is_new = every line in was { line.mark != mark }
  now == was.with_item_at(index, Line { ..before, mark }) + [added]
    and mark is :label(_)
    and if before.mark is :label(_) { mark == before.mark } else { is_new }
}

pub fn Reconciliation.accept(edit self, change: Change) {
  require @allows(change)

  // **The statement never changes.**
  claim statement_of(@lines) == statement_of(old @lines) and @opening == old @opening

  // **Just what she accepted.**
  claim is_made(change, old @lines, @lines) and @month == old @month

  // **A fee stays with its payout,** until it's withdrawn.
  claim keeps_fees(old @lines, @lines, change.withdrawn_fee())

  // **A date moves no money.** Correcting one changes no amount, label, mark or balance.
  claim if change is :correct_date(_, _) {
    @lines.size == (old @lines).size
      and every index, was in old @lines {
        @lines[index].amount() == was.amount() and @lines[index].mark == was.mark
      }
      and every side: Side {
        @opening_on(side) == (old self).opening_on(side)
          and @closing(side) == (old self).closing(side)
      }
  }

  match change {
    :correct(index, correction) => @lines[index] = @lines[index].with_amount(correction)
    :correct_date(index, date) => @lines[index] = @lines[index].with_date(date)
    :add_beside(index, entry) => {
      label = if @lines[index].mark is :label(own) { own } else { @unused_label() }
      @lines[index].mark = :label(label)
      @lines.push(Line { side: :books, entry, origin: :added, mark: :label(label) })
    }
    :withdraw(index) if @lines[index].origin is :added => @lines.remove(index)
    :withdraw(index) => @lines[index] = @lines[index].without_corrections()
    :match_payouts(payouts) => @match_payouts(payouts)
    :withdraw_fee(label) => @withdraw_fee(label)
  }

  proof change_keeps_fees(change, old self, @lines)
}

// A line that's struck out loses even its label.
fn Line.with_amount(self, wanted: Correction) -> Line {
  Line {
    ..self,
    correction: if wanted.amount == @entry.amount { none } else { wanted },
    mark: if wanted.amount == 0 { :blank } else { @mark_at_another_amount() },
  }
}

fn Line.with_date(self, date: Date) -> Line {
  Line { ..self, corrected_date: if date == @entry.date { none } else { date } }
}

fn Line.without_corrections(self) -> Line {
  mark: Mark = if @correction is none { @mark } else { @mark_at_another_amount() }
  Line { ..self, correction: none, corrected_date: none, mark }
}

// A label stays. But it was judged outstanding at its old amount, so that has to be judged again.
fn Line.mark_at_another_amount(self) -> Mark {
  if @mark is :outstanding { :blank } else { @mark }
}
