// The list of payout rules, and the form in which one is added.
part of view

fn rules_dialog(edit app: App) {
  ui.dialog("rules", "Payout rules", width: :percent(90), height: :percent(60), () => {
    rules = app.work.rules
    if rules.is_empty() {
      ui.text("There are none yet. A rule says how your takings are paid in.")
    }

    row = ui.list("rules", rules.size, app.dialog_row, at => ui.text(rules[at].summary()))
    if row != app.dialog_row { app.apply(:select_in_dialog(row)) }
    if ui.is_pressed(:char('a'), help: "add a rule") { app.apply(:type_rule(Draft {})) }
    if ui.is_pressed(:delete, help: "remove this one") or ui.is_pressed(:backspace) {
      app.apply(:remove_rule)
    }

    if ui.is_pressed(:escape, help: "close") { app.apply(:cancel) }
    ui.key_help()
  })
}

fn rule_form(edit app: App, typed: Draft) {
  ui.dialog("rule", "Add a payout rule", width: :fixed(70), () => {
    var draft = copy typed
    if field("Words on the statement", edit draft.statement_words, "card settlement") {
      ui.focus("Words in the books")
    }

    if field("Words in the books", edit draft.books_words, "card takings") {
      ui.focus("Lowest fee, in %")
    }

    if field("Lowest fee, in %", edit draft.lowest, "1.70") { ui.focus("Highest fee, in %") }
    is_entered = field("Highest fee, in %", edit draft.highest, "1.80")
    if draft != typed { app.apply(:type_rule(draft)) }
    if is_entered { app.apply(:add_rule) }
    if ui.is_pressed(:escape) { app.apply(:show_rules) }
    ui.label(app.notice, style: Style { color: :red })
    ui.label("Enter goes on, the arrows go back, and Esc cancels.", style: dim)
  })
}

// Returns true at Enter.
fn field(title: Str, edit value: Text, example: Str) -> Bool {
  var is_entered = false
  ui.row(() => {
    ui.label(title, width: :fixed(24))
    is_entered = ui.text_input(title, edit value, placeholder: "such as {example}")
  })

  is_entered
}
