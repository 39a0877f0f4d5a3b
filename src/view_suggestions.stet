// The panel of suggestions under the lists, and the dialog in which one is chosen.
part of view

const previewed_suggestions = 3

// A list can't scroll within an item, so a longer bundle scrolls by itself. Two of these fit 24
// rows.
const receipts_in_view = 5

fn is_among_best(choices: Choices, index: Size) -> Bool {
  choices.all.first_items(choices.best_count)
    .any(best => best.statement == index or best.books.has(index))
}

// Its title is the selected line in full, since the lists have to cut long descriptions short.
fn suggestion_panel(app: App) {
  height: ui.Length = :fixed(previewed_suggestions + 3)
  index = app.selected_line()
    else return ui.panel("", height: height, () => ui.label("This list is empty."))
  line = app.work.lines[index]
  ui.panel(line.summary() + history(line), height: height, padding: (1, 0), () => {
    match line.mark {
      :label(label) => ui.label(app.tally.describe_label(label))
      :outstanding => ui.label("Outstanding, so it will be carried into next month.")
      :blank if line.amount() == 0 => ui.label("There's nothing to match.")
      :blank => preview(app, line)
    }
  })
}

fn history(line: Line) -> Text {
  origin = match line.origin {
    :listed => ""
    :carried => " (carried in)"
    :added => " (added here)"
    :fee => " (a payout's fee)"
  }

  if line.first_written() is some(was) { "{origin} (was {was})" } else { origin }
}

fn preview(app: App, line: Line) {
  choices = app.choices
  if choices.all.is_empty() {
    return ui.label(
      if choices.may_have_more {
        "No match was found, but there were too many bundles to try them all."
      } else {
        "No line or bundle was found to match this."
      }
    )
  }

  ui.label("{heading(choices)}. Press m.", style: bold)
  for row, suggestion in choices.all.first_items(previewed_suggestions) {
    is_best = row < choices.best_count
    ui.row(gap: 1, style: if is_best { suggested } else { Style {} }, () => {
      ui.label(if is_best { "▸" } else { " " })
      ui.label(counterpart(app.work.lines, line, suggestion), width: :fill)
      ui.label(evidence(app.work.lines, suggestion))
    })
  }
}

// A bundle's receipts wouldn't fit in full, so they're given as a sum.
fn counterpart(lines: [Line], line: Line, suggestion: Suggestion) -> Text {
  if suggestion.books is [only] {
    return lines[if line.side is :statement { only } else { suggestion.statement }].summary()
  }

  sum = suggestion.books.map(index => money.format(lines[index].amount())).join(" + ")
  if line.side is :statement { sum } else { "{sum} = {lines[suggestion.statement].summary()}" }
}

fn heading(choices: Choices) -> Text {
  best = if choices.best_count == 1 {
    "One best candidate"
  } else {
    "{choices.best_count} equally good candidates"
  }

  weaker = choices.all.size - choices.best_count
  found = if weaker == 0 { best } else { "{best}, and {weaker} weaker" }
  if choices.may_have_more { "{found} (there may be more)" } else { found }
}

fn evidence(lines: [Line], suggestion: Suggestion) -> Text {
  days = if suggestion.days_apart == 0 {
    "same day"
  } else {
    suggestion.days_apart.with_noun("day", "days")
  }

  if suggestion.grade is not :payout { return "{suggestion.grade.reason}, {days}" }
  "{suggestion.grade.reason}, fee {money.format(suggestion.as_payout().fee(lines))}, {days}"
}

fn choice_dialog(edit app: App) {
  ui.dialog("choose", heading(app.choices), width: :percent(90), height: :percent(80), () => {
    row = ui.list("choices", app.choices.all.size, app.dialog_row, at => choice(app, at))
    if row != app.dialog_row { app.apply(:select_in_dialog(row)) }
    if ui.is_pressed(:enter, help: "match these") { app.apply(:take_choice) }
    if ui.is_pressed(:escape, help: "leave them") { app.apply(:cancel) }
    ui.key_help()
  })
}

fn choice(app: App, row: Size) {
  suggestion = app.choices.all[row]
  verdict = if row >= app.choices.best_count {
    "Weaker"
  } else if app.choices.best_count > 1 {
    "Equally good"
  } else {
    "Best"
  }

  is_long = suggestion.books.size > receipts_in_view
  advice = if is_long { " (Tab to scroll)" } else { "" }
  ui.label("{row + 1}. {verdict}: {evidence(app.work.lines, suggestion)}{advice}", style: bold)
  dialog_line(app.work.lines[suggestion.statement])
  if is_long {
    ui.scroll_list("receipts", suggestion.books.size, height: :fixed(receipts_in_view), at => {
      dialog_line(app.work.lines[suggestion.books[at]])
    })
  } else {
    for index in suggestion.books { dialog_line(app.work.lines[index]) }
  }
}

fn dialog_line(line: Line) {
  ui.row(gap: 1, padding: (3, 0), () => {
    ui.label(line.side.title, width: :fixed(9))
    ui.label("{line.date()} {line.entry.name()}", width: :fill)
    ui.label(money.format(line.amount()))
  })
}
