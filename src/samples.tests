// Helpers that several modules' tests share.
import time { Date }
import ./returns { Entry, read_sheet }

pub const census_day = Date { year: 2030, month: 4, day: 1 }

const header =
  "address,return,given_name,family_name,birth_date,age,relationship,sex,situation,nights"

// Entries at one address. A row has the header's cells from `return` on, and may stop early.
pub fn entries_of(rows: [Text]) -> List<Entry> {
  lines = rows.map(row => "1 Oak St,{row}{",".repeat(8 - row.count(","))}")
  read_sheet("in", "{header}\n{lines.join("\n")}", census_day).entries
}
