// The hint about slips, and the dialogs in which a change to the books is typed, and accepted or
// refused.
part of view

// Of several that are equally strong, it favors none.
fn hint_line(hints: [Hint]) {
  best = hints.first() else return ui.label("")
  tied = hints.count(hint => hint.strength == best.strength)
  text = if tied == 1 { best.proposal.title } else { "{tied} possible slips. Press h to see them." }
  ui.label(" Hint: {text}", style: Style { color: :yellow })
}

fn amendment_dialog(edit app: App, amended: Field, typed: Str) {
  (example, advice) = match amended {
    :amount => ("-1,234.50", "Money out is negative.")
    :date => ("2026-11-04", "Year first.")
  }

  ui.dialog("amend", "Correct the {amended.name} in the books", () => {
    if app.selected_line() is some(index) { ui.label(app.work.lines[index].summary()) }
    var edited: Text = typed
    is_entered = ui.text_input(amended.name, edit edited, placeholder: "such as {example}")
    if edited != typed { app.apply(:type_amendment(edited)) }
    if is_entered { app.apply(:end_amending) }
    if ui.is_pressed(:escape) { app.apply(:cancel) }
    ui.label(app.notice, style: Style { color: :red })
    ui.label("{advice} Enter goes on, Esc cancels.", style: dim)
  })
}

fn review_dialog(edit app: App, offered: [Proposal]) {
  ui.dialog("review", "Change the books?", width: :percent(90), height: :percent(60), () => {
    row = ui.list("proposals", offered.size, app.dialog_row, at => {
      ui.text(offered[at].title, style: bold)
      if not offered[at].reason.is_empty() { ui.text("  {offered[at].reason}") }
    })

    if row != app.dialog_row { app.apply(:select_in_dialog(row)) }
    before = money.format(app.tally.unexplained())
    after = money.format(offered[row].outcome(app.work))
    ui.separator()
    ui.label("The unexplained difference would go from {before} to {after}.")
    answer_keys(edit app)
  })
}

// It takes y and not Enter, so that the Enter that opened a dialog can't also accept it.
fn answer_keys(edit app: App) {
  if ui.is_pressed(:char('y'), help: "accept") { app.apply(:accept) }
  if ui.is_pressed(:escape, help: "leave the books alone") or ui.is_pressed(:char('n')) {
    app.apply(:cancel)
  }

  ui.key_help()
}
