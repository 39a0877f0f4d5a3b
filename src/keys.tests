// What a terminal sends for the keys that tests press.
pub const up = "\x1b[A"
pub const down = "\x1b[B"
pub const right = "\x1b[C"
pub const left = "\x1b[D"
pub const delete = "\x1b[3~"
pub const escape = "\x1b"

// The left button goes down and up. The top left corner is column 1 of row 1.
pub fn click(column: Int, row: Int) -> Text { "\x1b[<0;{column};{row}M\x1b[<0;{column};{row}m" }

// What generated tests choose among. Some are here twice, to come up more often.
pub const any_keys: List<Text> = [
  up,
  down,
  down,
  left,
  right,
  right,
  delete,
  escape,
  "\r",
  "\t",
  " ",
  "1\r",
  "2\r",
  "a",
  "m",
  "m\r",
  "o",
  "h",
  "e",
  "e21\r",
  "e0\r",
  "d",
  "d2026-11-05\r",
  "b",
  "w",
  "y",
  "y",
  "f",
  "u",
  "?",
]

pub const to_second_entry = "\t" + down

// This adds the samples' `card_rule`.
pub const add_card_rule = "racard settlement\rcard takings\r1.70\r1.80\r"
