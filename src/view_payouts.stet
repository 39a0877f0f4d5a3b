// The dialog in which payouts are accepted or refused.
part of view

// It's drawn from the change itself, so it lists just what y takes.
fn payout_dialog(edit app: App, title: Str, payouts: [Payout]) {
  ui.dialog("payouts", "Take these payouts?", width: :percent(90), height: :percent(80), () => {
    ui.label("{title}.", style: bold)
    ui.separator()
    ui.scroll_list("payouts", payouts.size, at => {
      ui.label("{at + 1}. {fee_outcome(payouts[at].fee(app.work.lines))}", style: bold)
      for index in payouts[at].lines() { dialog_line(app.work.lines[index]) }
    })

    answer_keys(edit app)
  })
}

fn fee_outcome(fee: Money) -> Text {
  if fee == 0 { "No fee" } else { "A fee of {money.format(fee)} is added to the books" }
}
