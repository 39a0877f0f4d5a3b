// NOTES.md's rules for suggestions, done the slow way, by trying every group of lines. It's for
// checking the Finder, so it shares no code with that.
import ./entries { Entry }
import ./payout_rules { Rule }
import ./plain
import ./reconciliation { Line, Payout }
import ./suggestions { Grade, Suggestion }

fn key(reference: Str) -> Text {
  var kept = ""
  for byte in reference.upper_ascii().bytes {
    if byte.is_digit() or byte.is_letter() { kept.push_char(Char(byte)) }
  }

  while kept.starts_with("0") { kept = "{kept.trim_prefix("0")}" }
  kept
}

fn punctuation_as_spaces(text: Str) -> Text {
  var spaced = ""
  for at, byte in text.bytes {
    is_in_number = text.get(at - 1)?.is_digit() == true and text.get(at + 1)?.is_digit() == true
    spaced.push_char(
      if byte.is_digit() or byte.is_letter() or is_in_number { Char(byte) } else { ' ' }
    )
  }

  spaced
}

fn phrases(written: Str) -> List<Text> {
  var found = List<Text>()
  for text in [written, punctuation_as_spaces(written)] {
    words = text.words().list()
    for end in 1..=words.size {
      for start in max(end - 4, 0)..end { found.push(key(words[start..end].join(" "))) }
    }
  }

  found
}

fn names(entry: Entry, other: Entry) -> Bool {
  wanted = key(other.reference)
  wanted != "" and (key(entry.reference) == wanted or phrases(entry.description).has(wanted))
}

fn letters_and_number(written: Str) -> (Text, Int)? {
  at = try written.bytes.find_where(byte => byte.is_digit())
  (written[..at], try written[at..].to_int())
}

// The entry doesn't name the other's reference, and has another like it. A plain number is only
// like another that's a reference, and the generated months have no cheques in their descriptions.
fn contradicts(entry: Entry, other: Entry) -> Bool {
  (letters, number) = letters_and_number(key(other.reference)) else return false
  if names(entry, other) { return false }
  if letters == "" {
    return key(entry.reference).to_int() is not none and not names(other, entry)
  }

  (phrases(entry.reference) + phrases(entry.description)).any(phrase => {
    letters_and_number(phrase) is some(found) and found.0 == letters and found.1 != number
  })
}

fn days_after(line: Line, other: Line) -> Int {
  plain.date(line).day_number() - plain.date(other).day_number()
}

fn pair_grade(deposit: Line, receipt: Line) -> Grade {
  (a, b) = (deposit.entry, receipt.entry)
  is_close =
    -5 <= days_after(deposit, receipt) <= 5 and not contradicts(a, b) and not contradicts(b, a)
  match (names(a, b) or names(b, a), is_close) {
    (true, true) => :reference_and_date
    (true, false) => :reference
    (false, true) => :date
    else => :amount_only
  }
}

fn is_free(line: Line) -> Bool { line.mark is :blank and plain.amount(line) != 0 }

// Returns none if these aren't worth suggesting, though their amounts agree.
fn grade(lines: [Line], deposit: Line, receipts: [Line]) -> Grade? {
  first = receipts[0].entry
  if receipts.size == 1 { return pair_grade(deposit, receipts[0]) }

  with_reference = lines.filter(
    line => line.side is :books
      and is_free(line)
      and key(line.entry.reference) == key(first.reference)
  )
  if names(deposit.entry, first) and receipts == with_reference { return :reference_bundle }

  is_bundle = receipts.size <= 5 and receipts.all(receipt => {
    0 <= days_after(deposit, receipt) <= 7
      and (plain.amount(receipt) > 0) == (plain.amount(deposit) > 0)
  })

  if is_bundle { :bundle } else { none }
}

fn groups_of_free_entries(lines: [Line]) -> List<List<Size>> {
  var groups: List<List<Size>> = [[]]
  for index, line in lines {
    if line.side is :books and is_free(line) { groups.append(groups.map(group => group + [index])) }
  }

  groups
}

fn spaced(text: Str) -> Text {
  " {punctuation_as_spaces(text).upper_ascii().words().list().join(" ")} "
}

fn says(line: Line, words: Str) -> Bool {
  spaced(line.entry.reference).contains(spaced(words))
    or spaced(line.entry.description).contains(spaced(words))
}

// A fee in whole cents is within the rounded limits if it's less than a cent outside the exact
// ones.
fn is_payout(lines: [Line], rule: Rule, deposit: Line, takings: [Line]) -> Bool {
  total = takings.sum(line => plain.amount(line)).units
  fee = total - plain.amount(deposit).units
  (fee + 1) * 10_000 > total * rule.lowest.units
    and (fee - 1) * 10_000 < total * rule.highest.units
    and plain.amount(deposit) > 0
    and says(deposit, rule.statement_words)
    and takings.all(line => says(line, rule.books_words))
    and takings.all(line => 0 <= days_after(deposit, line) <= 7)
    and (takings.size == 1
      or takings == lines.filter(line => {
        line.side is :books
          and is_free(line)
          and says(line, rule.books_words)
          and takings.any(each => plain.date(each) <= plain.date(line))
          and takings.any(each => plain.date(each) >= plain.date(line))
      }))
}

pub fn payouts(lines: [Line], rules: [Rule]) -> List<Payout> {
  var found = List<Payout>()
  for takings in groups_of_free_entries(lines) {
    entries = takings.map(index => lines[index])
    for statement, deposit in lines {
      if deposit.side is :books or not is_free(deposit) { continue }
      if rules.any(rule => is_payout(lines, rule, deposit, entries)) {
        found.push(Payout { statement, takings })
      }
    }
  }

  found
}

pub fn candidates(lines: [Line]) -> List<Suggestion> {
  groups = groups_of_free_entries(lines)
  var found = List<Suggestion>()
  for statement, deposit in lines {
    if deposit.side is :books or not is_free(deposit) { continue }
    for books in groups {
      if books.sum(index => plain.amount(lines[index])) != plain.amount(deposit) { continue }
      receipts = books.map(index => lines[index])
      days = receipts.map(receipt => days_after(deposit, receipt).abs())
      found.push(Suggestion {
        statement,
        books,
        grade: grade(lines, deposit, receipts) else continue,
        days_apart: days.max() else 0,
      })
    }
  }

  found
}

// Returns the candidates and the payouts. The same lines are there once, with their best grade.
pub fn with_payouts(lines: [Line], rules: [Rule]) -> List<Suggestion> {
  found = candidates(lines) + payouts(lines, rules).map(payout => {
    days = payout.takings.map(index => days_after(lines[payout.statement], lines[index]))
    Suggestion {
      statement: payout.statement,
      books: payout.takings,
      grade: :payout,
      days_apart: days.max() else 0,
    }
  })

  found.filter(
    each => found.all(other => other.lines() != each.lines() or place(each) <= place(other))
  )
}

// Returns those of the candidates that this line is offered.
pub fn offered(found: [Suggestion], index: Size) -> List<Suggestion> {
  own = found.filter(each => each.statement == index or each.books.has(index))
  has_reference = own.any(each => each.grade is :reference_and_date | :reference_bundle)
  own.filter(each => not (has_reference and each.grade is :bundle))
}

const best_first: List<Grade> = [
  :reference_and_date,
  :reference,
  :reference_bundle,
  :date,
  :payout,
  :bundle,
  :amount_only,
]

fn place(suggestion: Suggestion) -> Int {
  best_first.find(suggestion.grade) else panic("it's listed")
}

pub fn rank(suggestion: Suggestion) -> (Int, Int, Int) {
  (place(suggestion), suggestion.books.size, suggestion.days_apart)
}

fn names_by_a_digit(entry: Entry, other: Entry) -> Bool {
  names(entry, other) and key(other.reference).bytes.any(byte => byte.is_digit())
}

fn is_left_to_her(lines: [Line], candidate: Suggestion) -> Bool {
  (a, b) = (lines[candidate.statement].entry, lines[candidate.books[0]].entry)
  candidate.grade is :bundle | :amount_only
    or (candidate.grade is :reference and not names_by_a_digit(a, b) and not names_by_a_digit(b, a))
}

// They differ just in their signs, or just in the places of two digits.
fn is_one_slip_apart(a: Int, b: Int) -> Bool {
  (ours, theirs) = (a.abs().zero_pad(3), b.abs().zero_pad(3))
  if a.sign() != b.sign() { return ours == theirs }
  if ours.size != theirs.size { return false }
  [first, second] =
    List.filled_by(ours.size, at => at).filter(at => ours[at] != theirs[at]) else return false
  ours[first] == theirs[second] and ours[second] == theirs[first]
}

// Returns each statement line and entry that have one reference with a digit, and that mending a
// slip would pair.
fn near_misses(lines: [Line]) -> List<List<Size>> {
  var found = List<List<Size>>()
  for statement, bank in lines {
    for book, shop in lines {
      if bank.side is :statement
          and is_free(bank)
          and shop.side is :books
          and shop.mark is not :label(_)
          and is_one_slip_apart(plain.amount(bank).units, plain.amount(shop).units)
          and (names_by_a_digit(bank.entry, shop.entry)
            or names_by_a_digit(shop.entry, bank.entry)) {
        found.push([statement, book])
      }
    }
  }

  found
}

// It has a likely match that isn't by close dates alone. An outstanding line may have a pair too.
fn has_more_than_dates(lines: [Line], rules: [Rule], index: Size) -> Bool {
  own = lines[index]
  lines.any(other => {
    other.side != own.side
      and is_free(other)
      and plain.amount(other) == plain.amount(own)
      and pair_grade(own, other) is :reference_and_date | :reference
  })
    or candidates(lines).any(each => each.grade is :reference_bundle and each.lines().has(index))
    or payouts(lines, rules).any(each => each.lines().has(index))
}

// Returns the near misses that should be hinted at, whatever else has close dates.
pub fn numbered_slips(lines: [Line], rules: [Rule]) -> List<List<Size>> {
  near_misses(lines).filter(pair => not pair.any(index => has_more_than_dates(lines, rules, index)))
}

fn without_dates_of(found: [Suggestion], pairs: [List<Size>]) -> List<Suggestion> {
  found.filter(
    each => each.grade is not :date
      or not pairs.any(pair => pair.any(index => each.lines().has(index)))
  )
}

// Returns the lines of each match that `a` should make.
pub fn clear_matches(take lines: List<Line>, rules: [Rule]) -> List<List<Size>> {
  var made = List<List<Size>>()
  loop {
    found = candidates(lines)
    unrivaled = found.filter(
      each => not is_left_to_her(lines, each) and found.all(rival => {
        shares_a_line =
          rival.statement == each.statement or rival.books.any(book => each.books.has(book))
        rival == each or not shares_a_line or place(each) < place(rival)
      })
    )
    var clear = without_dates_of(unrivaled, near_misses(lines))
    if clear.is_empty() {
      clear = without_dates_of(unrivaled, numbered_slips(lines, rules))
    }

    if clear.is_empty() { return made }
    for each in clear {
      made.push([each.statement] + each.books)
      for index in [each.statement] + each.books { lines[index].mark = :label("X") }
    }
  }
}

// Returns the payouts that `p` should list.
pub fn clear_payouts(lines: [Line], rules: [Rule]) -> List<Payout> {
  all = payouts(lines, rules)
  better = candidates(lines).filter(each => each.grade is not :bundle | :amount_only)
  rivals = all.map(each => each.lines()) + better.map(each => each.lines())
  all.filter(each => rivals.all(rival => {
    rival == each.lines() or not rival.any(index => each.lines().has(index))
  }))
}
