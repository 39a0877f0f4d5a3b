import ./mistyping { retypings }
import ./plain_matching
import ./reconciliation { Change, Reason }
import ./samples {
  Crowded, card_rule, crowded_month, mistyped_month, month_of, mostly_twins, on, payout_month,
  till_cash,
}
import ./suggestions { clear_count }

fn hints_for(work: Reconciliation) -> List<Hint> {
  find(work, Tally.new(work), Finder.new(work.lines, work.rules))
}

fn changes_for(work: Reconciliation) -> List<Change> {
  hints_for(work).map(hint => hint.proposal.change)
}

fn to(index: Size, amount: Amount, reason: Reason) -> Change {
  :correct(index, Correction { amount, reason })
}

test "several slips are each found by the statement line that they'd match" {
  work = month_of([on(4, -163.2), on(9, -40), on(12, 77)], [on(3, -136.2), on(8, 40), on(12, 75)])
  expect changes_for(work) == [to(3, -163.2, :swapped_digits), to(4, -40, :reversed_sign)]
  expect hints_for(work)[0].proposal.reason == "The statement has 11-04 -163.20."
}

test "a slip is found though an earlier statement line for that amount has its own match" {
  work = month_of([on(4, 54), on(8, 54), on(20, -1)], [on(1, 54), on(8, 45)])
  expect changes_for(work) == [to(4, 54, :swapped_digits)]
  expect hints_for(work)[0].proposal.reason == "The statement has 11-08 54.00."
}

test "a slip inside a bundle is found by the total, or by its label" {
  alone = month_of([on(4, 154)], [on(3, 100), on(3, 45)])
  expect changes_for(alone) == [to(2, 54, :swapped_digits)]

  var work = month_of([on(4, 154), on(30, -1)], [on(3, 100), on(3, 45)])
  expect changes_for(work).is_empty()
  for index in [0, 2, 3] { work.set_mark(index, :label("A")) }
  expect changes_for(work) == [to(3, 54, :swapped_digits)]
}

test "slips that explain the total equally well are all offered, after one that has a clue" {
  work = month_of([on(4, 35), on(20, 76)], [on(3, 12), on(3, 23), on(20, 67)])
  expect hints_for(work).map(hint => hint.strength) == [:clue_and_total, :total, :total]
  expect changes_for(work)[0] == to(4, 76, :swapped_digits)
}

test "lines that have their own likely matches aren't called slips" {
  expect changes_for(month_of([on(4, 45), on(4, 54)], [on(3, 45), on(3, 54)])).is_empty()
  expect changes_for(month_of([on(4, 9), on(4, 9)], [on(3, 9), on(3, 9)])).is_empty()
}

test "two equal receipts that their paying-in slip accounts for aren't called duplicates" {
  deposit = on(5, 90, description: "PAYING-IN S12")
  expect changes_for(month_of([deposit], [on(3, 45, "S12"), on(4, 45, "S12")])).is_empty()
}

test "a duplicate is found after its twin is matched, even if it was marked as outstanding" {
  var work = month_of([on(4, -80, "1041")], [on(1, -80, "1041"), on(20, -80, "01041")])
  work.add_match([0, 1], "A")
  work.set_mark(2, each(:blank, :outstanding))
  expect changes_for(work) == [to(2, 0, :duplicate)]
}

test "punctuation within a word doesn't hide a duplicate" {
  books = [on(1, 80, description: "O'Neil"), on(1, 80, description: "ONEIL")]
  expect changes_for(month_of([], books)).has(to(1, 0, :duplicate))
}

test "entries with one reference are duplicates at any distance only if it has a digit from 0 to 9" {
  (reference, is_duplicate) = each(("أجر7", true), ("أجر٧", false))
  work = month_of([], [on(1, -80, reference), on(20, -80, reference)])
  expect changes_for(work).has(to(1, 0, :duplicate)) == is_duplicate
}

test "a weekly payment, another cheque or another customer isn't a duplicate" {
  (first, second) = each(
    (on(1, -80, "RENT"), on(8, -80, "RENT")),
    (on(1, -80, "1041", "Milk"), on(1, -80, "1042", "Milk")),
    (on(1, 80, description: "Ann"), on(1, 80, description: "Bo")),
  )

  // With nothing else in the month, one of them could still be the other's reversal.
  reversals: List<Change> = [
    to(0, -first.amount, :reversed_sign),
    to(1, -second.amount, :reversed_sign),
  ]
  expect changes_for(month_of([], [first, second])) == reversals
}

test "a slip is found in a line that was marked as outstanding" {
  var work = month_of([on(4, 54)], [on(3, 45)])
  work.set_mark(1, :outstanding)
  expect changes_for(work) == [to(1, 54, :swapped_digits)]
  expect hints_for(work)[0].strength == :clue_and_total
}

test "a hint says that it explains the whole difference exactly when it does" (
  statement: [Crowded; 3],
  books: [Crowded; 3],
  is_outstanding: Bool,
) {
  var work = crowded_month(statement, books)
  if is_outstanding { work.set_mark(3, :outstanding) }
  for hint in hints_for(work) {
    clears = Tally.new(work).unexplained() != 0 and hint.proposal.outcome(work) == 0
    expect hint.proposal.reason.contains("the whole difference") == clears
  }
}

test "a slip that's planted in books that agree is always found" (amount: Amount, pick: u8) {
  if amount == 0 { return }
  slips = retypings(amount)
  slip = slips[pick % slips.size]
  work = month_of([on(4, amount), on(20, 5)], [on(3, slip.amount), on(20, 5)])
  expect changes_for(work).first() == to(2, amount, slip.reason)
}

test "takings that make a payout aren't called a slip, and nor is another entry for its line" {
  statement = [on(4, 501, "", "CARD SETTLEMENT")]
  books = [on(2, 510, "", "Card takings"), on(2, 105, "", "Voucher"), till_cash]
  expect changes_for(month_of(statement, books))
    == [to(1, 501, :swapped_digits), to(2, 501, :swapped_digits)]
  expect changes_for(month_of(statement, books, [card_rule])).is_empty()
}

test "equal takings in one payout aren't called duplicates" {
  statement = [on(4, 982.5, "", "CARD SETTLEMENT")]
  books = [on(2, 500, "", "Card takings"), on(3, 500, "", "Card takings")]
  expect changes_for(month_of(statement, books)).has(to(1, 0, :duplicate))
  expect changes_for(month_of(statement, books, [card_rule])).is_empty()
}

test "no slip is looked for to make a payout" {
  books = [on(2, 150, "", "Card takings"), till_cash]
  expect changes_for(month_of([on(4, 501.1, "", "CARD SETTLEMENT")], books, [card_rule])).is_empty()
}

test "a mistyped cheque is still a slip if it's outstanding, and isn't once it has a label" {
  var work = month_of([on(6, -54, "1042")], [on(4, -45, "1042"), on(7, -54), till_cash])
  work.set_mark(1, :outstanding)
  expect changes_for(work) == [to(1, -54, :swapped_digits)] and clear_count(work) == 0
  work.set_mark(1, :label("A"))
  expect changes_for(work).is_empty() and clear_count(work) == 1
}

test "the hint names the line with the reference, though another would match by its date" {
  work = month_of([on(3, -54), on(26, -54, "1042")], [on(4, -45, "1042"), till_cash])
  expect hints_for(work).map(hint => hint.proposal.reason)
    == ["The statement has 11-26 1042 -54.00."]
}

test "a line that's held back for a slip still makes a tie for others" {
  books = [on(4, -45, "1042"), on(7, -54), till_cash]
  work = month_of([on(6, -54, "1042"), on(11, -54)], books)
  expect changes_for(work) == [to(2, -54, :swapped_digits)] and clear_count(work) == 0
}

test "a payout stops the hint about a numbered reference, and then a goes by the dates" {
  statement = [on(4, 501, "77", "CARD SETTLEMENT")]
  books = [on(2, 105, "77"), on(3, 501), on(2, 510, "", "Card takings"), till_cash]
  without = month_of(statement, books)
  expect changes_for(without) == [to(1, 501, :swapped_digits)] and clear_count(without) == 0
  with_rule = month_of(statement, books, [card_rule])
  expect changes_for(with_rule).is_empty() and clear_count(with_rule) == 1
}

// Returns the lines of each candidate that couldn't well be a coincidence.
fn likely_matches(work: Reconciliation) -> List<List<Size>> {
  plain_matching.with_payouts(work.lines, work.rules)
    .filter(each => each.grade is not :bundle | :amount_only)
    .map(each => each.lines())
}

test "a line that has a likely match is doubted only for the total, or for a numbered reference" (
  seed: u64,
) {
  work = each(mistyped_month(seed, mostly_twins), payout_month(seed), mistyped_month(seed))
  (likely, numbered) = (likely_matches(work), plain_matching.numbered_slips(work.lines, work.rules))
  for hint in hints_for(work) {
    :correct(index, correction) = hint.proposal.change else panic("a hint is a correction")
    expect hint.strength is :total
      or not likely.any(each => each.has(index))
      or numbered.any(
        pair => pair[1] == index and work.lines[pair[0]].amount() == correction.amount
      )
  }
}

test "a retyping has a clue exactly when it pairs lines with no likely match, or numbered ones" (
  seed: u64,
) {
  work = mistyped_month(seed, mostly_twins)
  (hints, likely) = (hints_for(work), likely_matches(work))
  numbered = plain_matching.numbered_slips(work.lines, work.rules)
  for index, line in work.lines {
    if line.side is :statement { continue }
    for correction in retypings(line.amount()) {
      change: Change = :correct(index, correction)
      var mended = copy work
      mended.accept(change)
      gained = likely_matches(mended).filter(
        pair => pair.size == 2
          and pair.has(index)
          and (numbered.has(pair) or not likely.any(each => each.has(pair[0]) or each.has(index)))
      )
      hint = hints.first_where(each => each.proposal.change == change and each.strength != :total)
      expect (hint is none) == gained.is_empty()
      if hint is some(found) {
        expect gained.any(pair => found.proposal.reason.contains(work.lines[pair[0]].summary()))
      }
    }
  }
}

test "a slip that keeps a numbered reference from its pair is hinted at, whatever has close dates" (
  seed: u64,
) {
  for offset in 0..10 {
    work = mistyped_month(seed +% u64(offset))
    hints = hints_for(work).filter(hint => hint.strength != :total)
    for pair in plain_matching.numbered_slips(work.lines, work.rules) {
      expect hints.any(hint => {
        hint.proposal.change is :correct(index, correction)
          and index == pair[1]
          and correction.amount == work.lines[pair[0]].amount()
      })
    }
  }
}

// It has no payout rules, since a payout that one such match breaks up may have hidden another's.
test "undoing a match that a made on dates alone never brings out a slip in either line" (
  seed: u64,
) {
  for offset in 0..10 {
    var work = mistyped_month(seed +% u64(offset))
    if not work.rules.is_empty() { work.remove_rule(0) }
    by_dates = plain_matching.candidates(work.lines).filter(each => each.grade is :date)
    _ = suggestions.match_clear_ones(edit work)
    for pair in by_dates.map(each => each.lines()) {
      (bank, entry) = (work.lines[pair[0]], work.lines[pair[1]])
      if bank.is_free() or bank.mark != entry.mark { continue }
      if work.lines.count(line => line.mark == bank.mark) > 2 { continue }
      var undone = copy work
      for index in pair { undone.set_mark(index, :blank) }
      for slip in plain_matching.numbered_slips(undone.lines, []) {
        expect not slip.any(index => pair.has(index))
      }
    }
  }
}
