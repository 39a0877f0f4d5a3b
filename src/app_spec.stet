// What `App.apply` claims of every action, given the state as it was before and as it is now.
part of app

// **The books wait for her.** No amount, date or line changes unless she accepts a change that has
// been put to her, or undoes a step.
spec fn books_wait_for_her(was: App, action: Action, now: App) -> Bool {
  differ_only_in_marks(now.work, was.work)
    or (action is :accept and was.mode is :reviewing(_))
    or action is :undo
}

// **The change that she picked.** Accepting makes that one, and does nothing if there's none.
spec fn makes_the_change_she_picked(was: App, action: Action, now: App) -> Bool {
  if action is not :accept or now.is_closed { return true }
  change = selected_change(was) else return now.work == was.work
  is_made(change, was.work.lines, now.work.lines) and now.work.opening == was.work.opening
}

// **The date that she typed** is put to her, for the line under the cursor, if it's a real one.
spec fn offers_the_date_she_typed(was: App, action: Action, now: App) -> Bool {
  if action is not :end_amending or now.is_closed { return true }
  :amending(:date, typed) = was.mode else return true
  if was.selected_line() is some(index) and Date.parse(typed.trim()) is some(date) {
    selected_change(now) == :correct_date(index, date)
  } else {
    now.mode == was.mode
  }
}

// **The candidate that she picked.** Taking a suggestion matches just its lines, unless it has a
// fee. Then that very payout is put to her.
spec fn takes_the_candidate_she_picked(was: App, action: Action, now: App) -> Bool {
  if action is not :take_choice or now.is_closed { return true }
  picked = was.choices.all.get(was.dialog_row) else return now.work == was.work
  if picked.grade is not :payout or picked.as_payout().excess(was.work.lines) == 0 {
    any label: Label { picked.is_matched(label, was.work.lines, now.work.lines) }
  } else {
    now.work == was.work and selected_change(now) == :match_payouts([picked.as_payout()])
  }
}

// **No guessing.** The payouts that `p` puts to her have no rival for any of their lines.
spec fn offers_only_clear_payouts(was: App, action: Action, now: App) -> Bool {
  action is not :propose_payouts
    or now.mode == was.mode
    or (selected_change(now) is some(:match_payouts(listed))
      and every payout in listed { now.finder.is_clear_payout(payout) })
}

// `a` leaves her own marks alone, and never picks one of two lines that are alike.
spec fn matches_without_guessing(was: App, action: Action, now: App) -> Bool {
  action is not :match_clear_ones
    or (keeps_marks(was.work.lines, now.work.lines)
      and favors_neither_twin(was.work.lines, now.work.lines))
}

// **Nothing else is matched for her.** Any other action leaves the work alone, except that one that
// writes a mark does so beside the line under the cursor, and a rule comes or goes without changing
// any line.
spec fn changes_nothing_else(was: App, action: Action, now: App) -> Bool {
  action is :accept | :undo | :take_choice | :match_clear_ones
    or now.work == was.work
    or (action is :add_rule | :remove_rule and now.work.lines == was.work.lines)
    or (action.writes_a_mark()
      and differ_only_at(was.selected_line(), was.work.lines, now.work.lines))
}

spec fn keeps_her_rules(was: App, action: Action, now: App) -> Bool {
  now.work.rules == was.work.rules or action is :add_rule | :remove_rule | :undo
}

// **A fee stays with its payout,** unless she accepts its withdrawal, or undoes a step.
spec fn keeps_fees_with_payouts(was: App, action: Action, now: App) -> Bool {
  if action is :undo or now.work == was.work { return true }
  withdrawn = if action is :accept and selected_change(was) is some(change) {
    change.withdrawn_fee()
  } else {
    none
  }

  keeps_fees(was.work.lines, now.work.lines, withdrawn)
}

// **Undo goes back one step.** It gives back the latest version that was kept, and forgets it.
spec fn undoes_one_step(was: App, action: Action, now: App) -> Bool {
  if action is not :undo or now.is_closed { return true }
  earlier = was.history.last() else return now.work == was.work and now.history.is_empty()
  now.work == earlier.value and now.history + [earlier] == was.history
}

// Any other action that changes the work keeps the version that it replaced, and nothing else is
// ever kept. Only the oldest is dropped to make room.
spec fn keeps_each_version(was: App, action: Action, now: App) -> Bool {
  if action is :undo { return true }
  if now.work == was.work { return now.history == was.history }
  now.history.last() is some(kept)
    and kept.value == was.work
    and now.history == was.history.last_items(max_undo_steps - 1) + [kept]
}

// No dialog stays open about work that has changed, and the change is waiting to be saved.
spec fn waits_to_be_saved(was: App, now: App) -> Bool {
  now.work == was.work or (now.mode is :browsing and now.saving is not :saved)
}

// Only a save makes the work count as saved, and its outcome is kept as it's given.
spec fn records_only_real_saves(was: App, action: Action, now: App) -> Bool {
  if action is :record_save(outcome) and not now.is_closed { return now.saving == outcome }
  now.saving is not :saved or was.saving is :saved or action is :record_save(:saved)
}

// **The warning stays.** Only a new comparison with the month before changes it.
spec fn keeps_the_warning(was: App, action: Action, now: App) -> Bool {
  now.continuity == if action is :record_continuity(found) { found } else { was.continuity }
}

// The same month stays open, and one that has been carried forward isn't changed.
spec fn keeps_the_month(was: App, now: App) -> Bool {
  now.is_closed == was.is_closed
    and now.work.month == was.work.month
    and (not now.is_closed or now.work == was.work)
}

spec fn Action.writes_a_mark(self) -> Bool {
  self is :end_label | :end_label_and_move_on | :repeat_label | :clear_mark | :toggle_outstanding
}

spec fn differ_only_at(line: Size?, was: [Line], now: [Line]) -> Bool {
  line is some(index)
    and index < was.size
    and now.size == was.size
    and now == was.with_item_at(index, now[index])
}

// The change that's highlighted in the dialog, if one is waiting for her answer.
spec fn selected_change(app: App) -> Change? {
  :reviewing(offered) = app.mode else return none
  offered.get(app.dialog_row)?.change
}
