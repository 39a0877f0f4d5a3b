// The reconciliation as a page of text, to print or to hand to an accountant.
import unicode
import ./continuity { Break, Continuity }
import ./entries { Side }
import ./money { Money }
import ./reconciliation { Line, Reconciliation, label_width, title_of }
import ./tally { Standing, Tally }

const warning_prefix = "Warning: "

// Rows of a description and an amount.
type Page { rows: List<List<Text>> = [] }

fn Page.heading(edit self, title: Str) { @rows.append([[""], [title]]) }

fn Page.figure(edit self, title: Str, amount: Money) {
  @rows.push(["  {title}", money.format(amount)])
}

fn first_words(work: Reconciliation) -> Text { "{work.title()}: " }

// Her own notes could well begin with the month's name, so it goes by the next rows too.
pub fn is_of_month(page: [u8], work: Reconciliation) -> Bool {
  (headline, some(rest)) = page.cut('\n') else return false
  (paragraph, next) = rest.cut_bytes("\n\n")
  figures = if paragraph.starts_with("\n{warning_prefix}") { next } else { rest.strip_prefix("\n") }
  headline.starts_with(first_words(work))
    and figures?.starts_with("Statement\n  Opening balance ") == true
}

pub fn text(work: Reconciliation, continuity: Continuity) -> Text {
  tally = Tally.new(work)
  verdict = if tally.is_reconciled() {
    "reconciled"
  } else {
    "NOT RECONCILED, {tally.unsettled_count().with_noun("line", "lines")} to go"
  }

  var page = Page { rows: [[first_words(work) + verdict]] }
  if continuity.warning() is some(warning) { page.heading("{warning_prefix}{warning}") }
  if continuity is :broken(found) { page.differences(found) }
  for side in Side.all { page.balance(work, tally, side) }

  page.rows.append([[""], ["Unexplained difference", money.format(tally.unexplained())]])
  page.listing("Still to explain", lines_that(work, tally, standing => not standing.is_settled))
  page.corrected_dates(work)
  page.payouts(work)
  page.listing("Matches", lines_that(work, tally, standing => standing is :matched))
  unicode.format_table(page.rows, [:left, :right])
}

fn Page.differences(edit self, found: Break) {
  earlier = title_of(found.earlier)
  for side in Side.all {
    (closed_at, begun_from) = (found.closed_at.on(side), found.begun_from.on(side))
    if closed_at == begun_from { continue }
    @figure("{side.title}: {earlier} closes at", closed_at)
    @figure("{side.title}: this month was begun from", begun_from)
  }

  @items("Outstanding in {earlier}, but not carried in:", found.not_carried)
  @items("Carried in, but not outstanding in {earlier}:", found.not_outstanding)
}

fn Page.items(edit self, title: Str, lines: [Line]) {
  if not lines.is_empty() { @rows.push(["  {title}"]) }
  for line in lines {
    @figure("  {line.side.title.pad_end(9)} {describe(line)}", line.amount())
  }
}

// Shows how one side gets from its opening balance to the figure that both should reach.
fn Page.balance(edit self, work: Reconciliation, tally: Tally, side: Side) {
  changed = work.lines.filter(line => line.side == side and line.has_new_amount())
  @heading(side.title)
  @figure("Opening balance", work.opening_on(side))
  if not changed.is_empty() {
    @figure(
      "Closing balance before corrections",
      work.closing(side) - changed.sum(line => change_in(line)),
    )
    for line in changed.filter(each => each.origin is not :fee) {
      @figure("  {describe_change(line)}", change_in(line))
    }

    fees = changed.filter(line => line.origin is :fee)
    if not fees.is_empty() {
      @figure("  Fees on the payouts below", fees.sum(line => change_in(line)))
    }
  }

  @figure("Closing balance", work.closing(side))
  for index in work.by_date(side.other()) {
    line = work.lines[index]
    if line.mark is :outstanding { @figure("  Outstanding: {describe(line)}", line.amount()) }
  }

  @figure("Adjusted balance", tally.adjusted().on(side))
}

fn change_in(line: Line) -> Money {
  if line.origin is :added | :fee { line.amount() } else { line.amount() - line.entry.amount }
}

fn describe(line: Line) -> Text { "{line.date()} {line.entry.name()}".trim() }

fn describe_change(line: Line) -> Text {
  if line.origin is :listed | :carried and line.correction is some(correction) {
    amounts = "{money.format(line.entry.amount)} to {money.format(correction.amount)}"
    return "{correction.reason.title}: {describe(line)}, {amounts}"
  }

  "Added: {describe(line)}"
}

fn label_of(line: Line) -> Str {
  if line.mark is :label(label) { label } else { "" }
}

fn lines_that(work: Reconciliation, tally: Tally, is_wanted: fn(Standing) -> Bool) -> List<Line> {
  var lines = List<Line>()
  for index, line in work.lines {
    if is_wanted(tally.standings[index]) { lines.push(line) }
  }

  by_label(lines)
}

// Each label's lines are together, and M9 comes before M10.
fn by_label(lines: [Line]) -> List<Line> {
  lines.sorted_by(line => (label_of(line).size, label_of(line), Int(line.side)))
}

fn Page.listing(edit self, title: Str, lines: [Line]) {
  if not lines.is_empty() { @heading(title) }
  for line in lines {
    @figure(
      "{label_of(line).pad_end(label_width)} {line.side.title.pad_end(9)} {describe(line)}",
      line.amount(),
    )
  }
}

// They move no balance, so they're apart from the corrections that do.
fn Page.corrected_dates(edit self, work: Reconciliation) {
  corrected = work.lines.filter(line => line.corrected_date is not none)
  if not corrected.is_empty() { @heading("Corrected dates") }
  for line in corrected {
    @figure("{line.entry.date} to {describe(line)}", line.amount())
  }
}

fn Page.payouts(edit self, work: Reconciliation) {
  fees = work.lines.filter(line => line.origin is :fee)
  if fees.is_empty() { return }
  labels = Set.of(fees.map(fee => fee.mark))
  @listing("Payouts with a fee", by_label(work.lines.filter(line => labels.has(line.mark))))
  @figure("Total of fees, to post as one entry", -fees.sum(fee => fee.amount()))
}
