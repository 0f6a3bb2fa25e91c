// The results as CSV, for a spreadsheet. An address and a person's number there identify a person.
import csv
import ./household { Household }
import ./report { address_of, birth_of, matching_notes, name_of }
import ./rulebook { Outcome }

// A row for each person who has this outcome.
pub fn people_sheet(households: [Household], outcome: Outcome) -> Text {
  var sheet = csv.Writer.for_people(',', line_ending: :lf)
  sheet.write_row([
    "address", "person", "name", "birth_date", "age", "reason", "entries", "matching",
  ])
  for household in households {
    address = address_of(household)
    for at, person in household.people {
      if person.fate.outcome != outcome { continue }
      birth = birth_of(household, person)
      sheet.write_row([
        address,
        "{at + 1}",
        name_of(household, person),
        if birth?.date is some(date) { "{date}" } else { "" },
        if birth?.age is some(age) { "{age}" } else { "" },
        person.fate.reason,
        person.entries.map(entry => household.entries[entry].source()).join("; "),
        matching_notes(household, at).join(". "),
      ])
    }
  }

  sheet.take_text()
}

// A row for each submitted entry.
pub fn trace_sheet(households: [Household]) -> Text {
  var sheet = csv.Writer.for_people(',', line_ending: :lf)
  sheet.write_row([
    "file", "line", "return", "name", "address", "person", "outcome", "reason", "matching",
  ])
  for household in households {
    address = address_of(household)
    for at, person in household.people {
      notes = matching_notes(household, at).join(". ")
      for position in person.entries {
        entry = household.entries[position]
        sheet.write_row([
          entry.file,
          "{entry.line}",
          entry.cell("return"),
          entry.written_name(),
          address,
          "{at + 1}",
          person.fate.outcome.name,
          person.fate.reason,
          notes,
        ])
      }
    }
  }

  sheet.take_text()
}
