// Changes to the books that are put to the bookkeeper, in words, for her to accept or refuse.
import time { Date }
import ./entries { Entry }
import ./money { Amount, Money }
import ./reconciliation { Change, Correction, Label, Payout, Reconciliation }
import ./tally { Tally }

pub data Proposal { change: Change, title: Text, reason: Text = "" }

// Why there's nothing to propose.
pub data Refusal { message: Text }

// Returns what the unexplained difference would be if she accepted it.
pub fn Proposal.outcome(self, work: Reconciliation) -> Money {
  var trial = copy work

  // allow(slow-guard): looking through the lines for a fee costs less than copying them did.
  trial.accept(@change)
  Tally.new(trial).unexplained()
}

pub fn correct(
  work: Reconciliation,
  index: Size,
  correction: Correction,
  reason: Str = "",
) -> Proposal {
  what = if correction.reason is :duplicate {
    "should be struck out"
  } else {
    "should be {money.format(correction.amount)}"
  }

  Proposal {
    change: :correct(index, correction),
    title: "{correction.reason.title}: {work.lines[index].summary()} {what}",
    reason,
  }
}

// The dates come first, so that a long description can't push them out of sight.
pub fn correct_date(work: Reconciliation, index: Size, date: Date) -> Proposal {
  line = work.lines[index]
  Proposal {
    change: :correct_date(index, date),
    title: "Wrong date: {line.date()} should be {date}",
    reason: line.summary(),
  }
}

// Proposes the entry that would give this line a match: all of it if it's alone on the statement,
// or else what its label is short by, as when a fee is taken out of a deposit.
pub fn add_missing(work: Reconciliation, tally: Tally, index: Size) -> Proposal {
  line = work.lines[index]
  if tally.standings[index].is_settled { fail Refusal { message: "This line is settled already." } }
  entry = match line.mark {
    :label(label) => Entry {
      date: line.date(),
      description: "Difference on {line.entry.name()}".trim(),
      amount: Amount.of(tally.label_sides(label).gap())
        else fail Refusal { message: "That's too much for one entry." },
    }
    _ if line.side is :statement => line.entry
    else => fail Refusal { message: "This line is in the books already." }
  }

  Proposal {
    change: :add_beside(index, entry),
    title: "Add to the books: {entry.date} {entry.name()} {money.format(entry.amount)}",
  }
}

pub fn match_payouts(work: Reconciliation, take payouts: List<Payout>) -> Proposal {
  count = payouts.size.with_noun("payout", "payouts")
  total = payouts.sum(payout => payout.fee(work.lines))
  Proposal {
    change: :match_payouts(payouts),
    title: "Match {count}, with a total fee of {money.format(total)}",
  }
}

pub fn withdraw(work: Reconciliation, index: Size) -> Proposal {
  line = work.lines[index]
  if line.mark is :label(label) and work.is_locked(line.mark) { return withdraw_fee(work, label) }
  what = if line.origin is :added {
    "is taken out again"
  } else {
    was = line.first_written()
      else fail Refusal { message: "This line has no correction to withdraw." }
    "goes back to {was}"
  }

  Proposal { change: :withdraw(index), title: "Withdraw: {line.summary()} {what}" }
}

fn withdraw_fee(work: Reconciliation, label: Label) -> Proposal {
  fee = work.lines.first_where(line => line.origin is :fee and line.has_label(label))
    else panic("the label has a fee")
  Proposal {
    change: :withdraw_fee(label),
    title: "Withdraw: {fee.summary()}",
    reason: "The fee is taken out, and the other lines of {label} are freed.",
  }
}
