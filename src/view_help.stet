// The list of keys.
part of view

const key_guide: List<(Text, Text)> = [
  ("Arrows, Tab", "Move within a list, and between the two"),
  ("Enter, 0-9", "Type a label. Lines with one label match once they agree"),
  ("Space", "Repeat the last label that you typed"),
  ("m", "Choose among the matches suggested for this line"),
  ("a", "Make every match that leaves nothing to choose"),
  ("p", "List and take the payouts that leave nothing to choose"),
  ("r", "List, add or remove the rules for how takings are paid in"),
  ("o", "Mark as outstanding, to carry into next month"),
  ("Delete", "Take off the label or the mark"),
  ("h", "See the typing slips that would explain a difference"),
  ("e", "Correct an amount in the books. 0 strikes the line out"),
  ("d", "Correct the date of an entry in the books"),
  ("b", "Add to the books what this line or its label lacks"),
  ("w", "Withdraw a correction, or a payout's fee with its match"),
  ("f", "Show only the lines that are still to do"),
  ("s", "Save now, with a report. Work is also saved as you go"),
  ("u, q", "Undo, and quit"),
]

// On a screen of 24 rows it can have 20, or it would cover the warning about the month before.
fn help_dialog(edit app: App) {
  ui.dialog("help", "Keys (Esc closes)", width: :fixed(78), () => {
    for (keys, effect) in key_guide {
      ui.row(padding: (1, 0), () => {
        ui.label(keys, style: bold, width: :fixed(13))
        ui.label(effect)
      })
    }

    ui.label(" ✓ matched   ≠ sides differ   → outstanding   ▸ suggested   * corrected", style: dim)
    if ui.is_pressed(:escape) or ui.is_pressed(:char('?')) { app.apply(:cancel) }
  })
}
