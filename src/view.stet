// What the screen shows, and what each key does.
part view_corrections, view_help, view_payouts, view_rules, view_suggestions

import extra/term_ui as ui
import extra/tui { Style }
import ./app { App, Field }
import ./entries { Side }
import ./money { Money }
import ./payout_rules { Draft }
import ./proposals { Proposal }
import ./reconciliation { Line, Payout, label_width }
import ./slips { Hint }
import ./suggestions { Choices, Suggestion }
import ./tally { Standing, Tally }

const bold = Style { bold: true }
const dim = Style { dim: true }
const alarming = Style { color: :red, bold: true }
const suggested = Style { color: :magenta, bold: true }

// Each standing has a symbol as well as a color, for terminals that have none.
table symbol(standing: Standing) -> Str {
  :open        => " "
  :unbalanced  => "≠"
  :matched     => "✓"
  :outstanding => "→"
  :void        => "✓"
}

table row_style(standing: Standing) -> Style {
  :open        => Style {}
  :unbalanced  => Style { color: :yellow }
  :matched     => Style { color: :green }
  :outstanding => Style { color: :cyan }
  :void        => Style { dim: true, strike: true }
}

// This runs again after every key or timer, so the state changes only in answer to an event.
pub fn show(edit app: App) {
  // **Only y accepts a change.**
  claim before App.apply(_, action) {
    if action is :accept {
      last ui.is_pressed(key: key) returned true and key is :char('y')
    }
  }

  // Only a save can say that the work is saved.
  claim before App.apply(_, action) { action is not :record_save(_) }

  // No key dismisses the warning about the month before.
  claim before App.apply(_, action) { action is not :record_continuity(_) }

  headline(app)
  if app.continuity.warning() is some(warning) { ui.text(" Warning: {warning}", style: alarming) }
  ui.row(() => {
    for side in Side.all { line_list(edit app, side) }
  })

  balances(app.tally)
  suggestion_panel(app)
  hint_line(app.hints)
  if app.saving is :failed(reason) {
    ui.label(" Not saved: {reason}", style: alarming)
  } else {
    ui.label(" {app.notice}")
  }

  match app.mode {
    :browsing => browsing_keys(edit app)
    :labeling(_) => labeling_keys(edit app)
    :choosing => choice_dialog(edit app)
    :amending(amended, typed) => amendment_dialog(edit app, amended, typed)
    :reviewing([only]) if only.change is :match_payouts(payouts) =>
      payout_dialog(edit app, only.title, payouts)
    :reviewing(offered) => review_dialog(edit app, offered)
    :listing_rules => rules_dialog(edit app)
    :drafting_rule(typed) => rule_form(edit app, typed)
    :helping => help_dialog(edit app)
    :reporting | :leaving => {}
    :confirming_loss => loss_dialog(edit app)
  }
}

fn headline(app: App) {
  tally = app.tally
  ui.row(gap: 1, padding: (1, 0), () => {
    ui.label(app.work.title(), style: bold)
    ui.label(
      if app.is_closed { "carried forward" } else if app.saving is :saved { "saved" } else { "" },
      style: dim,
      width: :fill,
    )
    if tally.is_reconciled() {
      ui.label(" Reconciled ", style: Style { color: :green, bold: true, reverse: true })
    } else {
      ui.label("{tally.unsettled_count().with_noun("line", "lines")} to go")
      ui.label(" Unexplained {money.format(tally.unexplained())} ", style: Style {
        color: :yellow,
        bold: true,
        reverse: true,
      })
    }
  })
}

// Each list's figures go under it.
fn balances(tally: Tally) {
  ui.row(() => {
    for side in Side.all {
      ui.column(width: :fill, padding: (1, 0), () => {
        figure("Closing balance", tally.closing.on(side))
        figure("Outstanding", tally.outstanding.on(side))
        figure("Not matched yet", tally.unsettled.on(side))
      })
    }
  })
}

fn figure(name: Str, amount: Money) {
  ui.row(() => {
    ui.label(name, style: dim, width: :fill)
    ui.label(money.format(amount))
  })
}

fn browsing_keys(edit app: App) {
  if ui.is_pressed(:left) { ui.focus(Side.statement.name) }
  if ui.is_pressed(:right) { ui.focus(Side.books.name) }
  for digit in "0123456789".chars {
    if ui.is_pressed(:char(digit)) { app.apply(:type_char(digit)) }
  }

  if ui.is_pressed(:enter, help: "label") { app.apply(:begin_label) }
  if ui.is_pressed(:char(' ')) { app.apply(:repeat_label) }
  if ui.is_pressed(:delete) or ui.is_pressed(:backspace) { app.apply(:clear_mark) }
  if ui.is_pressed(:char('a'), help: "auto") { app.apply(:match_clear_ones) }
  if ui.is_pressed(:char('m'), help: "match") { app.apply(:show_choices) }
  if ui.is_pressed(:char('o'), help: "outstanding") { app.apply(:toggle_outstanding) }
  if ui.is_pressed(:char('h'), help: "hints") { app.apply(:show_hints) }
  if ui.is_pressed(:char('e')) { app.apply(:begin_amending(:amount)) }
  if ui.is_pressed(:char('d')) { app.apply(:begin_amending(:date)) }
  if ui.is_pressed(:char('b')) { app.apply(:propose_missing) }
  if ui.is_pressed(:char('w')) { app.apply(:propose_withdrawal) }
  if ui.is_pressed(:char('p')) { app.apply(:propose_payouts) }
  if ui.is_pressed(:char('r')) { app.apply(:show_rules) }
  if ui.is_pressed(:char('f')) { app.apply(:toggle_settled) }
  if ui.is_pressed(:char('u')) { app.apply(:undo) }
  if ui.is_pressed(:char('s'), help: "save") { app.apply(:begin_report) }
  if ui.is_pressed(:char('?'), help: "keys") { app.apply(:show_help) }
  if ui.is_pressed(:char('q'), help: "quit") { app.apply(:leave) }
  ui.key_help()
}

// As in a spreadsheet, Enter goes on to the next row, and a key that moves keeps what was typed.
fn labeling_keys(edit app: App) {
  ui.label(" Type letters or digits. Enter keeps the label, and Esc drops it.", style: bold)
  ui.intercept_keys(event => {
    if event is :paste(pasted) {
      for char in pasted.trim().chars { app.apply(:type_char(char)) }
    }

    :key(key, mods) = event else return true
    match key {
      :char(char) if mods is :plain => app.apply(:type_char(char))
      :backspace => app.apply(:erase_char)
      :escape => app.apply(:cancel)
      :enter | :down => app.apply(:end_label_and_move_on)
      else => {
        app.apply(:end_label)
        if key is :left { ui.focus(Side.statement.name) }
        if key is :right { ui.focus(Side.books.name) }
        return key is :left | :right
      }
    }

    true
  })
}

fn loss_dialog(edit app: App) {
  ui.dialog("loss", "Quit without saving?", () => {
    ui.text(
      if app.saving is :failed(reason) {
        "Your latest changes aren't saved: {reason}"
      } else {
        "They have been saved now."
      }
    )
    if ui.is_pressed(:char('y'), help: "quit anyway") { ui.quit() }
    if ui.is_pressed(:escape, help: "stay") { app.apply(:cancel) }
    ui.key_help()
  })
}

fn line_list(edit app: App, side: Side) {
  title: Text = if app.hides_settled { "{side.title}: still to do" } else { side.title }
  ui.panel(title, width: :fill, () => {
    pane = app.cursor.pane(side)
    row = ui.list(side.name, pane.rows.size, pane.selected, at => { line_row(app, pane.rows[at]) })

    has_moved = row != pane.selected or (ui.has_focus(side.name) and app.cursor.side != side)
    if has_moved { app.apply(:select(side, row)) }
  })
}

fn line_row(app: App, index: Size) {
  line = app.work.lines[index]
  standing = app.tally.standings[index]
  is_suggested = is_among_best(app.choices, index) and app.selected_line() != index
  style = if is_suggested { suggested } else { row_style(standing) }
  ui.row(gap: 1, style: style, () => {
    ui.label(
      "{if is_suggested { "▸" } else { symbol(standing) }}{mark_text(app, index)}",
      width: if typed_beside(app, index) is none { :fixed(label_width + 1) } else { :fit },
    )
    ui.label(line.short_date())
    ui.label(line.entry.name(), width: :fill)
    ui.label("{if line.is_changed() { "*" } else { "" }}{money.format(line.amount())}")
  })
}

// Returns the label that's being typed beside this line. It may be too long for its column, and is
// shown whole so that she can mend it.
fn typed_beside(app: App, index: Size) -> Str? {
  if app.mode is :labeling(typed) and app.selected_line() == index { typed } else { none }
}

fn mark_text(app: App, index: Size) -> Text {
  if typed_beside(app, index) is some(typed) { return typed.pad_end(label_width, '_') }
  match app.work.lines[index].mark {
    :blank => ""
    :outstanding => "next"
    :label(label) => label
  }
}
