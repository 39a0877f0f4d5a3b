// The only ways in which the books can change. The entry as it was first written is always kept.
part of reconciliation

pub table Reason | title: Str {
  swapped_digits | "Swapped digits"
  reversed_sign  | "Reversed sign"
  duplicate      | "Duplicate"
  by_hand        | "Wrong amount"
}

// A duplicate is struck out by correcting it to 0.
pub data Correction { amount: Amount, reason: Reason }

// Each of these names a line by its index. Making one does nothing until it's accepted.
pub type Change =
  | correct(Size, Correction)
  // Adds an entry that the books lack, such as a bank's fee, with the same label as that line.
  | add_beside(Size, Entry)
  // Takes back a correction, or an entry that was added.
  | withdraw(Size)

pub fn Change.index(self) -> Size {
  match self {
    :correct(index, _) | :add_beside(index, _) | :withdraw(index) => index
  }
}

pub fn Line.is_changed(self) -> Bool { @origin is :added or @correction is not none }

pub spec fn statement_of(lines: [Line]) -> [Entry] {
  lines.filter(line => line.side is :statement).map(line => line.entry)
}

pub fn Reconciliation.accept(edit self, change: Change) {
  require change.index() < @lines.size
  require change is :add_beside(_, _) or @lines[change.index()].side is :books

  // **The statement never changes.**
  claim statement_of(@lines) == statement_of(old @lines) and @opening == old @opening

  // A correction gives one line its new amount, and touches no other.
  claim if change is :correct(index, correction) {
    @lines[index].amount() == correction.amount
      and @lines[index].entry == (old @lines)[index].entry
      and @lines == (old @lines).with_item_at(index, @lines[index])
  }

  match change {
    :correct(index, correction) => @lines[index] = @lines[index].with_correction(correction)
    :add_beside(index, entry) => {
      label = if @lines[index].mark is :label(own) { own } else { @unused_label() }
      @lines[index].mark = :label(label)
      @lines.push(Line { side: :books, entry, origin: :added, mark: :label(label) })
    }
    :withdraw(index) if @lines[index].origin is :added => @lines.remove(index)
    :withdraw(index) => @lines[index] = @lines[index].with_correction(none)
  }
}

// It keeps its label unless it's struck out. But it was judged outstanding at its old amount, so
// that has to be judged again.
fn Line.with_correction(self, correction: Correction?) -> Line {
  keeps_mark = @mark is :label(_) and correction?.amount != 0
  Line {
    ..self,
    correction: if correction?.amount == @entry.amount { none } else { correction },
    mark: if keeps_mark { @mark } else { :blank },
  }
}
