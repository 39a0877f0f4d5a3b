// The state of the interface, and what the bookkeeper can do to it.
part app_corrections, app_marks, app_payouts, app_suggestions, app_undo

import time { Date }
import ./continuity { Continuity }
import ./cursor { Cursor }
import ./entries { Side }
import ./money
import ./payout_rules { Draft }
import ./proposals { Proposal }
import ./reconciliation {
  Change, Correction, Label, Line, Mark, Reconciliation, differ_only_in_marks, is_made, keeps_fees,
  label_width,
}
import ./slips { Hint }
import ./suggestions { Choices, Finder, favors_neither_twin, keeps_marks }
import ./tally { Tally }

// What she can correct of an entry in the books.
pub type Field = amount | date

pub type Mode =
  | browsing
  // A label is being typed beside the selected line.
  | labeling(Text)
  // She's picking one of the selected line's suggestions.
  | choosing
  // A new amount or date is being typed for the selected line.
  | amending(Field, Text)
  // These changes to the books are waiting for her answer.
  | reviewing(List<Proposal>)
  | listing_rules
  // A payout rule is being typed.
  | drafting_rule(Draft)
  | helping
  // She has asked for the work and its report to be saved now.
  | reporting
  // She has asked to quit, which happens once the work is saved.
  | leaving
  // It couldn't be saved, so she's asked whether to quit anyway.
  | confirming_loss

pub type Saving = saved | pending | failed(Text)

pub type App {
  pub readonly work: Reconciliation,
  // A later month was started from this one, so changing it now would leave that one wrong.
  pub readonly is_closed: Bool,
  // Whether it follows the month before, as of when it was opened or last reported.
  pub readonly continuity: Continuity,
  pub readonly tally: Tally,
  finder: Finder,
  pub readonly hints: List<Hint>,
  pub readonly cursor: Cursor,
  // The suggestions for the selected line.
  pub readonly choices: Choices,
  // The selected row of whichever dialog is open.
  pub readonly dialog_row: Size = 0,
  pub readonly mode: Mode = :browsing,
  // What came of the last action.
  pub readonly notice: Text = "",
  pub readonly saving: Saving = :saved,
  pub readonly hides_settled: Bool = false,
  // Earlier versions of `work`, the latest last.
  history: List<Frozen<Reconciliation>> = [],
  last_label: Label? = none,
}
  // **Never stale.** The figures on the screen are those of the current work, and the suggestions
  // are those of the line under the cursor.
  claim identical(@tally, Tally.new(@work))
  claim identical(@finder, Finder.new(@work.lines, @work.rules))
  claim @choices == choices_for(@finder, @cursor.line())

  claim @history.size <= max_undo_steps
  claim every earlier in @history { earlier.month == @work.month }

pub type Action =
  | select(Side, Size)
  | begin_label
  | type_char(Char)
  | erase_char
  | end_label
  | end_label_and_move_on
  | repeat_label
  | clear_mark
  | toggle_outstanding
  | show_choices
  | select_in_dialog(Size)
  | take_choice
  | match_clear_ones
  | propose_payouts
  | begin_amending(Field)
  | type_amendment(Text)
  | end_amending
  | propose_missing
  | propose_withdrawal
  | show_hints
  | accept
  | show_rules
  | type_rule(Draft)
  | add_rule
  | remove_rule
  | toggle_settled
  | undo
  | record_save(Saving)
  | record_continuity(Continuity)
  | show_help
  | begin_report
  | end_report(notice: Text)
  | leave
  | warn_before_leaving
  | cancel

pub fn App.new(
  take work: Reconciliation,
  is_closed: Bool = false,
  continuity: Continuity = :unbroken,
) -> App {
  claim result.work == old work and result.is_closed == is_closed and result.history.is_empty()
  claim result.continuity == continuity

  (tally, finder) = (Tally.new(work), Finder.new(work.lines, work.rules))
  cursor = Cursor.new(work, tally)
  App {
    hints: slips.find(work, tally, finder),
    choices: choices_for(finder, cursor.line()),
    notice: greeting(work),
    work,
    is_closed,
    continuity,
    tally,
    finder,
    cursor,
  }
}

// Lines from another month may mean that she has opened the wrong file.
fn greeting(work: Reconciliation) -> Text {
  carried = work.lines.count(line => line.origin is :carried)
  strays =
    work.lines.count(line => line.origin is :listed and line.date().year_month() != work.month)
  var notice = ""
  if carried > 0 {
    notice.add("{carried.with_noun("item was", "items were")} carried in. ")
  }

  if strays > 0 {
    notice.add("{strays.with_noun("line is", "lines are")} dated outside this month.")
  }

  notice
}

fn Action.only_looks(self) -> Bool {
  self is :select(_, _)
    | :toggle_settled
    | :record_continuity(_)
    | :show_help
    | :begin_report
    | :end_report(_)
    | :leave
    | :cancel
}

pub fn App.selected_line(self) -> Size? { @cursor.line() }

spec fn Action.writes_a_mark(self) -> Bool {
  self is :end_label | :end_label_and_move_on | :repeat_label | :clear_mark | :toggle_outstanding
}

spec fn differ_only_at(line: Size?, was: [Line], now: [Line]) -> Bool {
  line is some(index)
    and index < was.size
    and now.size == was.size
    and now == was.with_item_at(index, now[index])
}

// The change that's highlighted in the dialog, if one is waiting for her answer.
spec fn selected_change(app: App) -> Change? {
  :reviewing(offered) = app.mode else return none
  offered.get(app.dialog_row)?.change
}

// Every change to the state comes through here.
pub fn App.apply(edit self, action: Action) {
  // **The books wait for her.** No amount, date or line changes unless she accepts a change that
  // has been put to her, or undoes a step.
  claim differ_only_in_marks(@work, old @work)
    or (action is :accept and old @mode is :reviewing(_))
    or action is :undo

  // **The change that she picked.** Accepting makes that one, and does nothing if there's none.
  claim if action is :accept and not @is_closed {
    if selected_change(old self) is some(change) {
      is_made(change, old @work.lines, @work.lines) and @work.opening == old @work.opening
    } else {
      @work == old @work
    }
  }

  // **The date that she typed** is put to her, for the line under the cursor, if it's a real one.
  claim if action is :end_amending and not @is_closed and old @mode is :amending(:date, typed) {
    if (old self).selected_line() is some(index) and Date.parse(typed.trim()) is some(date) {
      selected_change(self) == :correct_date(index, date)
    } else {
      @mode == old @mode
    }
  }

  // **The candidate that she picked.** Taking a suggestion matches just its lines, unless it has a
  // fee. Then that very payout is put to her.
  claim if action is :take_choice and not @is_closed {
    if (old @choices).all.get(old @dialog_row) is some(picked) {
      if picked.grade is not :payout or picked.as_payout().excess(old @work.lines) == 0 {
        any label: Label { picked.is_matched(label, old @work.lines, @work.lines) }
      } else {
        @work == old @work and selected_change(self) == :match_payouts([picked.as_payout()])
      }
    } else {
      @work == old @work
    }
  }

  // **No guessing.** The payouts that `p` puts to her have no rival for any of their lines.
  claim if action is :propose_payouts {
    @mode == old @mode
      or (selected_change(self) is some(:match_payouts(listed))
        and every payout in listed { @finder.is_clear_payout(payout) })
  }

  claim if action is :match_clear_ones {
    keeps_marks(old @work.lines, @work.lines) and favors_neither_twin(old @work.lines, @work.lines)
  }

  // **Nothing else is matched for her.** Any other action leaves the work alone, except that one
  // that writes a mark does so beside the line under the cursor, and a rule comes or goes without
  // changing any line.
  claim if action is not :accept | :undo | :take_choice | :match_clear_ones {
    @work == old @work
      or (action is :add_rule | :remove_rule and @work.lines == old @work.lines)
      or (action.writes_a_mark()
        and differ_only_at((old self).selected_line(), old @work.lines, @work.lines))
  }

  claim @work.rules == old @work.rules or action is :add_rule | :remove_rule | :undo

  // **A fee stays with its payout,** unless she accepts its withdrawal, or undoes a step.
  claim if action is not :undo and @work != old @work {
    withdrawn = if action is :accept and selected_change(old self) is some(change) {
      change.withdrawn_fee()
    } else {
      none
    }

    keeps_fees(old @work.lines, @work.lines, withdrawn)
  }

  // **Undo goes back one step.** It gives back the latest version that was kept, and forgets it.
  claim if action is :undo and not @is_closed {
    if (old @history).last() is some(earlier) {
      @work == earlier.value and @history + [earlier] == old @history
    } else {
      @work == old @work and @history.is_empty()
    }
  }

  // Any other action that changes the work keeps the version that it replaced, and nothing else is
  // ever kept. Only the oldest is dropped to make room.
  claim if action is not :undo {
    if @work == old @work {
      @history == old @history
    } else {
      @history.last() is some(kept)
        and kept.value == old @work
        and @history == (old @history).last_items(max_undo_steps - 1) + [kept]
    }
  }

  // No dialog stays open about work that has changed, and the change is waiting to be saved.
  claim if @work != old @work { @mode is :browsing and @saving is not :saved }

  claim if @saving is :saved and old @saving is not :saved { action is :record_save(:saved) }
  claim if action is :record_save(outcome) and not @is_closed { @saving == outcome }

  // **The warning stays.** Only a new comparison with the month before changes it.
  claim @continuity == if action is :record_continuity(found) { found } else { old @continuity }

  claim @is_closed == old @is_closed and @work.month == old @work.month
  claim if @is_closed { @work == old @work }

  if @is_closed and not action.only_looks() {
    return @tell("This month has been carried forward, so it can't be changed.")
  }

  match action {
    :select(side, row) => @select(side, row)
    :begin_label => @begin_label()
    :type_char(char) => @type_char(char)
    :erase_char => if edit @mode is :labeling(typed) { _ = typed.pop() }
    :end_label => _ = @end_label()
    :end_label_and_move_on => @end_label_and_move_on()
    :repeat_label => @repeat_label()
    :clear_mark => _ = @mark_selected(:blank)
    :toggle_outstanding => @toggle_outstanding()
    :show_choices => @show_choices()
    :select_in_dialog(row) => @dialog_row = row
    :take_choice => @take_choice()
    :match_clear_ones => @match_clear_ones()
    :propose_payouts => @propose_payouts()
    :begin_amending(field) => @begin_amending(field)
    :type_amendment(typed) => if @mode is :amending(field, _) { @mode = :amending(field, typed) }
    :end_amending => @end_amending()
    :propose_missing => @propose_missing()
    :propose_withdrawal => @propose_withdrawal()
    :show_hints => @show_hints()
    :accept => @accept()
    :show_rules => (@mode, @dialog_row, @notice) = (:listing_rules, 0, "")
    :type_rule(typed) => @mode = :drafting_rule(typed)
    :add_rule => @add_rule()
    :remove_rule => @remove_rule()
    :toggle_settled => @toggle_settled()
    :undo => @undo()
    :record_save(outcome) => @saving = outcome
    :record_continuity(found) => @continuity = found
    :show_help => @mode = :helping
    :begin_report => @mode = :reporting
    :end_report(notice) => (@mode, @notice) = (:browsing, notice)
    :leave => @mode = :leaving
    :warn_before_leaving => @mode = :confirming_loss
    :cancel => @mode = :browsing
  }
}

// A click on another row drops a label that's half typed, so that it can't land on the wrong line.
fn App.select(edit self, side: Side, row: Size) {
  @mode = :browsing
  @cursor.select(side, row)
  @choices = choices_for(@finder, @cursor.line())
}

// Goes to the next row, unless the cursor has moved already because the line was hidden.
fn App.move_on_from(edit self, index: Size?) {
  pane = @cursor.pane(@cursor.side)
  if @selected_line() == index and pane.selected + 1 < pane.rows.size {
    @select(@cursor.side, pane.selected + 1)
  }
}

fn App.toggle_settled(edit self) {
  @hides_settled = not @hides_settled
  @cursor.refresh(@work, @tally, @hides_settled)
  @choices = choices_for(@finder, @cursor.line())
  @tell(
    if @hides_settled {
      "Only the lines that are still to do are shown. Press f for all."
    } else {
      ""
    }
  )
}

fn App.tell(edit self, notice: Str) { @notice = notice }

fn choices_for(finder: Finder, line: Size?) -> Choices {
  if line is some(index) { finder.choices(index) } else { Choices {} }
}
