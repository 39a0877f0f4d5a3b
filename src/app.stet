// The state of the interface, and what the bookkeeper can do to it.
part app_corrections, app_marks, app_payouts, app_spec, app_suggestions, app_undo

import time { Date }
import ./continuity { Continuity }
import ./cursor { Cursor }
import ./entries { Side }
import ./money
import ./payout_rules { Draft }
import ./proposals { Proposal }
import ./reconciliation {
  Change, Correction, Label, Line, Mark, Reconciliation, differ_only_in_marks, is_made, keeps_fees,
  label_width,
}
import ./slips { Hint }
import ./suggestions { Choices, Finder, favors_neither_twin, keeps_marks }
import ./tally { Tally }

// What she can correct of an entry in the books.
pub type Field = amount | date

pub type Mode =
  | browsing
  // A label is being typed beside the selected line.
  | labeling(Text)
  // She's picking one of the selected line's suggestions.
  | choosing
  // A new amount or date is being typed for the selected line.
  | amending(Field, Text)
  // These changes to the books are waiting for her answer.
  | reviewing(List<Proposal>)
  | listing_rules
  // A payout rule is being typed.
  | drafting_rule(Draft)
  | helping
  // She has asked for the work and its report to be saved now.
  | reporting
  // She has asked to quit, which happens once the work is saved.
  | leaving
  // It couldn't be saved, so she's asked whether to quit anyway.
  | confirming_loss

pub type Saving = saved | pending | failed(Text)

pub type App {
  pub readonly work: Reconciliation,
  // A later month was started from this one, so changing it now would leave that one wrong.
  pub readonly is_closed: Bool,
  // Whether it follows the month before, as of when it was opened or last reported.
  pub readonly continuity: Continuity,
  pub readonly tally: Tally,
  finder: Finder,
  pub readonly hints: List<Hint>,
  pub readonly cursor: Cursor,
  // The suggestions for the selected line.
  pub readonly choices: Choices,
  // The selected row of whichever dialog is open.
  pub readonly dialog_row: Size = 0,
  pub readonly mode: Mode = :browsing,
  // What came of the last action.
  pub readonly notice: Text = "",
  pub readonly saving: Saving = :saved,
  pub readonly hides_settled: Bool = false,
  // Earlier versions of `work`, the latest last.
  history: List<Frozen<Reconciliation>> = [],
  last_label: Label? = none,
}
  // **Never stale.** The figures on the screen are those of the current work, and the suggestions
  // are those of the line under the cursor.
  claim identical(@tally, Tally.new(@work))
  claim identical(@finder, Finder.new(@work.lines, @work.rules))
  claim @choices == choices_for(@finder, @cursor.line())

  claim @history.size <= max_undo_steps
  claim every earlier in @history { earlier.month == @work.month }

pub type Action =
  | select(Side, Size)
  | begin_label
  | type_char(Char)
  | erase_char
  | end_label
  | end_label_and_move_on
  | repeat_label
  | clear_mark
  | toggle_outstanding
  | show_choices
  | select_in_dialog(Size)
  | take_choice
  | match_clear_ones
  | propose_payouts
  | begin_amending(Field)
  | type_amendment(Text)
  | end_amending
  | propose_missing
  | propose_withdrawal
  | show_hints
  | accept
  | show_rules
  | type_rule(Draft)
  | add_rule
  | remove_rule
  | toggle_settled
  | undo
  | record_save(Saving)
  | record_continuity(Continuity)
  | show_help
  | begin_report
  | end_report(notice: Text)
  | leave
  | warn_before_leaving
  | cancel

pub fn App.new(
  take work: Reconciliation,
  is_closed: Bool = false,
  continuity: Continuity = :unbroken,
) -> App {
  claim result.work == old work and result.is_closed == is_closed and result.history.is_empty()
  claim result.continuity == continuity

  (tally, finder) = (Tally.new(work), Finder.new(work.lines, work.rules))
  cursor = Cursor.new(work, tally)
  App {
    hints: slips.find(work, tally, finder),
    choices: choices_for(finder, cursor.line()),
    notice: greeting(work),
    work,
    is_closed,
    continuity,
    tally,
    finder,
    cursor,
  }
}

// Lines from another month may mean that she has opened the wrong file.
fn greeting(work: Reconciliation) -> Text {
  carried = work.lines.count(line => line.origin is :carried)
  strays =
    work.lines.count(line => line.origin is :listed and line.date().year_month() != work.month)
  var notice = ""
  if carried > 0 {
    notice.add("{carried.with_noun("item was", "items were")} carried in. ")
  }

  if strays > 0 {
    notice.add("{strays.with_noun("line is", "lines are")} dated outside this month.")
  }

  notice
}

fn Action.only_looks(self) -> Bool {
  self is :select(_, _)
    | :toggle_settled
    | :record_continuity(_)
    | :show_help
    | :begin_report
    | :end_report(_)
    | :leave
    | :cancel
}

pub fn App.selected_line(self) -> Size? { @cursor.line() }

// Every change to the state comes through here. app_spec.stet spells out its claims.
pub fn App.apply(edit self, action: Action) {
  claim books_wait_for_her(old self, action, self)
  claim makes_the_change_she_picked(old self, action, self)
  claim offers_the_date_she_typed(old self, action, self)
  claim takes_the_candidate_she_picked(old self, action, self)
  claim offers_only_clear_payouts(old self, action, self)
  claim matches_without_guessing(old self, action, self)
  claim changes_nothing_else(old self, action, self)
  claim keeps_her_rules(old self, action, self)
  claim keeps_fees_with_payouts(old self, action, self)
  claim undoes_one_step(old self, action, self)
  claim keeps_each_version(old self, action, self)
  claim waits_to_be_saved(old self, self)
  claim records_only_real_saves(old self, action, self)
  claim keeps_the_warning(old self, action, self)
  claim keeps_the_month(old self, self)

  if @is_closed and not action.only_looks() {
    return @tell("This month has been carried forward, so it can't be changed.")
  }

  match action {
    :select(side, row) => @select(side, row)
    :begin_label => @begin_label()
    :type_char(char) => @type_char(char)
    :erase_char => if edit @mode is :labeling(typed) { _ = typed.pop() }
    :end_label => _ = @end_label()
    :end_label_and_move_on => @end_label_and_move_on()
    :repeat_label => @repeat_label()
    :clear_mark => _ = @mark_selected(:blank)
    :toggle_outstanding => @toggle_outstanding()
    :show_choices => @show_choices()
    :select_in_dialog(row) => @dialog_row = row
    :take_choice => @take_choice()
    :match_clear_ones => @match_clear_ones()
    :propose_payouts => @propose_payouts()
    :begin_amending(field) => @begin_amending(field)
    :type_amendment(typed) => if @mode is :amending(field, _) { @mode = :amending(field, typed) }
    :end_amending => @end_amending()
    :propose_missing => @propose_missing()
    :propose_withdrawal => @propose_withdrawal()
    :show_hints => @show_hints()
    :accept => @accept()
    :show_rules => (@mode, @dialog_row, @notice) = (:listing_rules, 0, "")
    :type_rule(typed) => @mode = :drafting_rule(typed)
    :add_rule => @add_rule()
    :remove_rule => @remove_rule()
    :toggle_settled => @toggle_settled()
    :undo => @undo()
    :record_save(outcome) => @saving = outcome
    :record_continuity(found) => @continuity = found
    :show_help => @mode = :helping
    :begin_report => @mode = :reporting
    :end_report(notice) => (@mode, @notice) = (:browsing, notice)
    :leave => @mode = :leaving
    :warn_before_leaving => @mode = :confirming_loss
    :cancel => @mode = :browsing
  }
}

// A click on another row drops a label that's half typed, so that it can't land on the wrong line.
fn App.select(edit self, side: Side, row: Size) {
  @mode = :browsing
  @cursor.select(side, row)
  @choices = choices_for(@finder, @cursor.line())
}

// Goes to the next row, unless the cursor has moved already because the line was hidden.
fn App.move_on_from(edit self, index: Size?) {
  pane = @cursor.pane(@cursor.side)
  if @selected_line() == index and pane.selected + 1 < pane.rows.size {
    @select(@cursor.side, pane.selected + 1)
  }
}

fn App.toggle_settled(edit self) {
  @hides_settled = not @hides_settled
  @cursor.refresh(@work, @tally, @hides_settled)
  @choices = choices_for(@finder, @cursor.line())
  @tell(
    if @hides_settled {
      "Only the lines that are still to do are shown. Press f for all."
    } else {
      ""
    }
  )
}

fn App.tell(edit self, notice: Str) { @notice = notice }

fn choices_for(finder: Finder, line: Size?) -> Choices {
  if line is some(index) { finder.choices(index) } else { Choices {} }
}
