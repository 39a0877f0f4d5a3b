// The state of the interface, and what the bookkeeper can do to it.
import ./entries { Side }
import ./reconciliation { Label, Mark, Reconciliation }
import ./suggestions { Choices, Finder }
import ./tally { Tally }

// The width of the column that labels are typed in.
pub const label_width = 5

// One of the two lists on the screen. Each row is the index of a line.
pub data Pane { rows: List<Size> = [], selected: Size = 0 }

pub type Mode =
  | browsing
  // A label is being typed beside the selected line.
  | labeling(Text)
  // She's picking one of the selected line's suggestions.
  | choosing

pub type App {
  pub readonly work: Reconciliation,
  pub readonly tally: Tally,
  finder: Finder,
  // The suggestions for the selected line.
  pub readonly choices: Choices = Choices {},
  // The selected row of whichever dialog is open.
  pub readonly dialog_row: Size = 0,
  pub readonly mode: Mode = :browsing,
  // What came of the last action.
  pub readonly notice: Text = "",
  last_label: Label? = none,
  // The list that the cursor is in.
  pub readonly side: Side = :statement,
  statement: Pane = Pane {},
  books: Pane = Pane {},
}

pub type Action =
  | select(Side, Size)
  | begin_label
  | type_char(Char)
  | erase_char
  | end_label
  | repeat_label
  | clear_mark
  | toggle_outstanding
  | next_row
  | show_choices
  | select_in_dialog(Size)
  | take_choice
  | match_clear_ones
  | cancel

pub fn App.new(take work: Reconciliation) -> App {
  var app = App { tally: Tally.new(work), finder: Finder.new(work.lines), work }
  app.refresh()
  app
}

pub fn App.pane(self, side: Side) -> read Pane {
  if side is :statement { @statement } else { @books }
}

// Returns the index of the line under the cursor, or none if its list is empty.
pub fn App.selected_line(self) -> Size? {
  pane = @pane(@side)
  pane.rows.get(pane.selected)
}

// Everything that the bookkeeper does comes through here.
pub fn App.apply(edit self, action: Action) {
  match action {
    :select(side, row) => @select(side, row)
    :begin_label => @begin_label()
    :type_char(char) => @type_char(char)
    :erase_char => if edit @mode is :labeling(typed) { _ = typed.pop() }
    :end_label => @end_label()
    :repeat_label => @repeat_label()
    :clear_mark => @mark_selected(:blank)
    :toggle_outstanding => @toggle_outstanding()
    :next_row => @next_row()
    :show_choices => @show_choices()
    :select_in_dialog(row) => @dialog_row = row
    :take_choice => @take_choice()
    :match_clear_ones => @match_clear_ones()
    :cancel => @mode = :browsing
  }
}

// A click on another row drops a label that's half typed, so that it can't land on the wrong line.
fn App.select(edit self, side: Side, row: Size) {
  @mode = :browsing
  @side = side
  if side is :statement { @statement.selected = row } else { @books.selected = row }
  @refresh_choices()
}

fn App.next_row(edit self) {
  pane = @pane(@side)
  if pane.selected + 1 < pane.rows.size { @select(@side, pane.selected + 1) }
}

fn App.begin_label(edit self) {
  index = @selected_line() else return
  @mode = :labeling(if @work.lines[index].mark is :label(label) { label } else { "" })
}

// A character that's typed while browsing starts a new label.
fn App.type_char(edit self, char: Char) {
  if @mode is :browsing and @selected_line() is not none { @mode = :labeling("") }
  if edit @mode is :labeling(typed) and typed.size < label_width {
    if char is 'a'..='z' | 'A'..='Z' | '0'..='9' { typed.add("{char}".upper_ascii()) }
  }
}

fn App.end_label(edit self) {
  :labeling(typed) = replace(edit @mode, :browsing) else return
  label = Label.of(typed) else return @mark_selected(:blank)
  @mark_selected(:label(label))
  @last_label = label
}

fn App.repeat_label(edit self) {
  label = @last_label else return @tell("Type a label first, and Space will repeat it.")
  @mark_selected(:label(label))
  @next_row()
}

fn App.toggle_outstanding(edit self) {
  index = @selected_line() else return
  match @work.lines[index].mark {
    :blank => @mark_selected(:outstanding)
    :outstanding => @mark_selected(:blank)
    :label(label) => return @tell("This line has the label {label}. Delete takes that off.")
  }

  @next_row()
}

fn App.mark_selected(edit self, mark: Mark) {
  index = @selected_line() else return
  @work.set_mark(index, mark)
  @refresh()
  @tell(if mark is :label(label) { @tally.describe_label(label) } else { "" })
}

fn App.show_choices(edit self) {
  if @choices.all.is_empty() { return @tell("There's no suggestion for this line.") }
  (@mode, @dialog_row) = (:choosing, 0)
}

fn App.take_choice(edit self) {
  suggestion = @choices.all.get(@dialog_row) else return
  label = @work.unused_label()
  suggestion.make_match(edit @work, label)
  @mode = :browsing
  @next_row()
  @refresh()
  @tell(@tally.describe_label(label))
}

fn App.match_clear_ones(edit self) {
  count = suggestions.match_clear_ones(edit @work)
  @refresh()
  @tell(
    "Made {count.with_noun("clear match", "clear matches")}. Ties and likely bundles are left for you."
  )
}

fn App.tell(edit self, notice: Str) { @notice = notice }

// Works out again all that follows from the reconciliation.
fn App.refresh(edit self) {
  @tally = Tally.new(@work)
  @statement.rows = @work.by_date(:statement)
  @books.rows = @work.by_date(:books)
  @finder = Finder.new(@work.lines)
  @refresh_choices()
}

fn App.refresh_choices(edit self) {
  @choices = if @selected_line() is some(index) { @finder.choices(index) } else { Choices {} }
}
