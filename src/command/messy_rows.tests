// Generated rows to go under `short_header`.

// Picks each cell of a row from a few good and bad ones.
pub fn messy_row(picks: [u8; 5]) -> Text {
  choices: List<Text> = [
    "A|B|C|",
    "1 Oak St|1 oak street|2 Oak St|",
    "John,Lee|Jon,Lee|Bo,|,",
    "40|41|9||old",
    "||visitor|x,y",
  ]
  List
    .filled_by(5, at => {
      cells = choices[at].split('|').list()
      "{cells[picks[at] % cells.size]}"
    })
    .join(",")
}

// The first five picks make a row, and the sixth is the test's own.
pub type Submission = List<[u8; 6]> where it.size <= 12
