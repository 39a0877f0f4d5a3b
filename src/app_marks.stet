// Typing a label beside a line, and writing or clearing any other mark.
part of app

fn App.begin_label(edit self) {
  index = @selected_line() else return
  @mode = :labeling(if @work.lines[index].mark is :label(label) { label } else { "" })
}

// A character that's typed while browsing starts a new label.
fn App.type_char(edit self, char: Char) {
  // Only a space is left out.
  claim if old @mode is :labeling(typed) and char != ' ' {
    @mode == :labeling(typed + "{char}".upper_ascii())
  }

  if @mode is :browsing and @selected_line() is not none { @mode = :labeling("") }
  if edit @mode is :labeling(typed) and char != ' ' { typed.add("{char}".upper_ascii()) }
}

// Returns why this can't be a label, if it can't.
fn fault_in_label(typed: Str) -> Text? {
  if not typed.bytes.all(byte => byte.is_digit() or byte.is_letter()) {
    return "A label has only letters from A to Z and digits"
  }

  if typed.size > label_width { "A label has at most {label_width} characters" } else { none }
}

// Returns false if the label is refused.
fn App.end_label(edit self) -> Bool {
  // **Kept whole, or refused.**
  claim if old @mode is :labeling(typed) and (old self).selected_line() is some(index) {
    if not result {
      @work == old @work
    } else if not typed.is_empty() {
      @work.lines[index].has_label(typed)
        and typed.size <= 5
        and every byte in typed.bytes { byte.is_digit() or byte.is_letter() }
    }
  }

  :labeling(typed) = replace(edit @mode, :browsing) else return true
  if fault_in_label(typed) is some(fault) {
    @tell("{fault}, so {typed} is refused.")
    return false
  }

  label = Label.of(typed) else return @mark_selected(:blank)
  if not @mark_selected(:label(label)) { return false }
  @last_label = label
  true
}

fn App.end_label_and_move_on(edit self) {
  index = @selected_line()
  if @end_label() { @move_on_from(index) }
}

fn App.repeat_label(edit self) {
  label = @last_label else return @tell("Type a label first, and Space will repeat it.")
  index = @selected_line()
  if @mark_selected(:label(label)) { @move_on_from(index) }
}

fn App.toggle_outstanding(edit self) {
  index = @selected_line() else return
  if @why_locked(@work.lines[index].mark) is some(reason) { return @tell(reason) }
  match @work.lines[index].mark {
    :blank => _ = @mark_selected(:outstanding)
    :outstanding => _ = @mark_selected(:blank)
    :label(label) => return @tell("This line has the label {label}. Delete takes that off.")
  }

  @move_on_from(index)
}

// Returns false if the mark is refused.
fn App.mark_selected(edit self, mark: Mark) -> Bool {
  index = @selected_line() else return true
  if (@why_locked(@work.lines[index].mark) else @why_locked(mark)) is some(reason) {
    @tell(reason)
    return false
  }

  var next = copy @work

  // allow(slow-guard): looking through the lines for a fee costs less than copying them did.
  next.set_mark(index, mark)
  @commit(next)
  @tell(if mark is :label(label) { @tally.describe_label(label) } else { "" })
  true
}
