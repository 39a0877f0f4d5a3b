// The list of keys.
part of view

const key_guide: List<(Text, Text)> = [
  ("Arrows, Tab", "Move within a list, and between the two"),
  ("Enter, 0-9", "Type a label. Lines with one label match once they agree"),
  ("Space", "Repeat the last label that you typed"),
  ("m", "Choose among the matches suggested for this line"),
  ("a", "Make every match that leaves nothing to choose"),
  ("o", "Mark as outstanding, to carry into next month"),
  ("Delete", "Take off the label or the mark"),
  ("h", "See the typing slips that would explain a difference"),
  ("e", "Correct an amount in the books. 0 strikes the line out"),
  ("b", "Add to the books what this line or its label lacks"),
  ("w", "Withdraw a correction"),
  ("f", "Show only the lines that are still to do"),
  ("u", "Undo"),
  ("s", "Save now, with a report. Work is also saved as you go"),
  ("q", "Quit"),
]

fn help_dialog(edit app: App) {
  ui.dialog("help", "Keys", width: :fixed(78), () => {
    for (keys, effect) in key_guide {
      ui.row(padding: (1, 0), () => {
        ui.label(keys, style: bold, width: :fixed(13))
        ui.label(effect)
      })
    }

    ui.separator()
    ui.label(" ✓ matched   ≠ sides differ   → outstanding   ▸ suggested   * corrected")
    if ui.is_pressed(:escape, help: "close") or ui.is_pressed(:char('?')) { app.apply(:cancel) }
    ui.key_help()
  })
}
