import ./entries { Entry }
import ./money { Amount }
import ./plain_matching
import ./samples { card_rule, month_of, on, payout_month }

fn settlement(day: Int, amount: Amount) -> Entry { on(day, amount, "", "CARD SETTLEMENT") }

fn card_takings(day: Int, amount: Amount) -> Entry { on(day, amount, "", "Card takings") }

// Returns the takings and the fee of each payout. The books' lines count from 1.
fn found_for(
  statement: Entry,
  books: [Entry],
  rule: Rule = card_rule,
) -> List<(List<Size>, Money)> {
  lines = month_of([statement], books).lines
  Payouts.new(lines, [rule]).having(0).map(payout => (payout.takings, payout.fee(lines)))
}

test "the lowest fee is rounded down, and the highest up" {
  books = [card_takings(2, 333.33)]
  expect found_for(settlement(4, 327.33), books) == [([1], 6)]
  expect found_for(settlement(4, 327.67), books) == [([1], 5.66)]
  expect found_for(settlement(4, each(327.32, 327.68)), books).is_empty()
}

test "takings are from the line's day or the seven before it" {
  day = each(1, 2, 9, 10)
  expect found_for(settlement(day, 327.5), [card_takings(2, 333.33)]).is_empty() == (day is 1 | 10)
}

test "a line has the words if they come together and whole, in any case" {
  (reference, description, has_words) = each(
    ("", "CARD SETTLEMENT 4471", true),
    ("Card  Settlement", "Acquirer", true),
    ("TX9", "BGC:card-settlement/4471", true),
    ("", "CARD CARD SETTLEMENT", true),
    ("", "CARD SETTLEMENTS", false),
    ("", "GIFTCARD SETTLEMENT", false),
    ("", "CARDSETTLEMENT", false),
    ("", "CARD FEE SETTLEMENT", false),
    ("", "SETTLEMENT CARD", false),
    ("CARD", "SETTLEMENT", false),
  )
  statement = on(4, 327.5, reference, description)
  expect found_for(statement, [card_takings(2, 333.33)]).is_empty() != has_words
}

test "a rule may have any number of words, in any script" {
  rule = Rule { ..card_rule, statement_words: "выплата по карте, große Straße № 7" }
  statement = on(4, 491.25, "", "ВЫПЛАТА ПО КАРТЕ GROSSE STRASSE 7")
  expect found_for(statement, [card_takings(2, 500)], rule).size == 1
}

test "several takings are all of those from one date to another, with their refunds" {
  refund = on(7, -20, "", "Card takings refund")
  books = [card_takings(5, 210), card_takings(6, 400), card_takings(7, 620), refund]
  expect found_for(settlement(9, 982.5), books) == [([2, 3, 4], 17.5)]
  expect found_for(settlement(9, 795.82), books).is_empty()
}

test "money out is no payout, and refunds alone are no takings" {
  rule = Rule { ..card_rule, lowest: 0, highest: 20 }
  expect found_for(settlement(4, each(-100, -98, 0.01)), [card_takings(2, -100)], rule).is_empty()
}

test "the largest amounts don't overflow" {
  rule = Rule { ..card_rule, lowest: 20, highest: 20 }
  books = List.filled(5000, card_takings(1, 9_999_999_999.99))
    + [card_takings(2, 9_999_999_999.99), card_takings(3, 2_500_000_000)]
  expect found_for(settlement(4, 9_999_999_999.99), books, rule) == [([5001, 5002], 2_500_000_000)]
}

test "each line has just the payouts that trying every group finds, once each" (seed: u64) {
  work = payout_month(seed)
  (found, expected) =
    (Payouts.new(work.lines, work.rules), plain_matching.payouts(work.lines, work.rules))
  expect found.lines() == Set.of(expected.flat_map(payout => payout.lines()))
  for index in 0..work.lines.size {
    expect found.having(index).map(payout => payout.lines()).sorted()
      == expected.map(payout => payout.lines()).filter(lines => lines.has(index)).sorted()
  }
}
