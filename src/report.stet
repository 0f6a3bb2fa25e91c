// The report that a clerk reads.
import printf
import ./births { Birth }
import ./decisions { Decision }
import ./household { Household, Person }
import ./returns { Entry }
import ./rulebook { Outcome }

table heading(outcome: Outcome) -> Str {
  :resident => "Residents"
  :excluded => "Excluded"
  :review   => "To review"
}

// A tie goes to the longer spelling, which is less likely to be a short form.
fn commonest_spelling(spellings: [Text]) -> Text {
  var counts = Map<Text, Int>()
  for spelling in spellings { counts.increment(spelling) }
  tallies = counts.entry_list()
  tallies.max_by(tally => (tally.value, tally.key.size))?.key else panic("there's always an entry")
}

pub fn address_of(household: Household) -> Text {
  if household.entries.any(entry => entry.address_key.is_empty()) { return "(no address)" }
  commonest_spelling(household.entries.map(entry => "{entry.cell("address")}"))
}

// People know their own details best, so these are their own entries if they filled in a form.
fn best_informed(household: Household, person: Person) -> List<Entry> {
  entries = person.entries.map(at => household.entries[at])
  own = entries.filter(entry => entry.relationship == :respondent)
  if own.is_empty() { entries } else { own }
}

pub fn name_of(household: Household, person: Person) -> Text {
  commonest_spelling(best_informed(household, person).map(entry => entry.written_name()))
}

// Prefers a date to an age, then the person's own answer, and then the commonest.
pub fn birth_of(household: Household, person: Person) -> Birth? {
  answers = person.entries.filter_map(at => household.entries[at].birth)
  own = best_informed(household, person).filter_map(entry => entry.birth)
  answers.max_by(
    birth => (birth.date is not none, own.has(birth), answers.count(other => other == birth))
  )
}

fn note_of(entry: Entry, decision: Decision) -> Text? {
  grounds = "{decision.reason}; decision on line {decision.line}"
  match decision.kind {
    :same if decision.is_pasted_first =>
      "Merged {entry.source()} and {try decision.partner} ({grounds})"
    :different => "Not {try decision.partner} ({grounds})"
    :same | :void | :resident | :exclude => none
  }
}

// They're in the order of the file of decisions.
fn decision_notes(household: Household, person: Person) -> List<Text> {
  var notes = List<(Int, Text)>()
  for at in person.entries {
    entry = household.entries[at]
    for line, decision in entry.decisions {
      if note_of(entry, decision) is some(note) { notes.push((line, note)) }
    }
  }

  notes.sorted().map(((_, note)) => copy note)
}

// Says why each of a person's entries was merged, and who else the person is not or may be.
pub fn matching_notes(household: Household, person: Size) -> List<Text> {
  var notes = List<Text>()
  for merge in household.merges {
    :matched(link) = merge else continue  // A `same` is among the notes of decisions.
    if not household.people[person].entries.has(link.first) { continue }
    first = household.entries[link.first].source()
    second = household.entries[link.second].source()
    notes.push("Merged {first} and {second} ({link.evidence.describe()})")
  }

  notes.append(decision_notes(household, household.people[person]))
  for doubt in household.doubts[person] {
    repeat = if doubt.link.is_within_return(household.entries) { "; same return id" } else { "" }
    notes.push("May be person {doubt.person + 1} ({doubt.link.evidence.describe()}{repeat})")
  }

  notes
}

// Text from the forms goes to a terminal, so it mustn't hold control characters.
pub fn printable(line: Str) -> Text {
  printf.replace_control_chars(line.replace("\r\n", " ").replace("\n", " "))
}

fn add_line(edit report: Text, indent: Size, line: Str) {
  report.add("{" ".repeat(indent)}{printable(line)}\n")
}

// Clerks paste these into their decisions, which any change to the form would make stale.
pub fn entry_line(entry: Entry) -> Text {
  var line = "- {entry.source()}, return {entry.cell("return")}: {entry.written_name()}"
  for column in ["birth_date", "age", "sex", "relationship"] {
    if entry.cells.get(column) is some(answer) { line.add(", {answer}") }
  }

  printable(line)
}

fn add_person(edit report: Text, household: Household, at: Size) {
  person = household.people[at]
  var title = "Person {at + 1}: {name_of(household, person)}"
  if birth_of(household, person) is some(birth) {
    title.add(", age {birth.age}")
    if birth.date is some(date) { title.add(", born {date}") }
  }

  add_line(edit report, 4, title)
  add_line(edit report, 6, person.fate.reason)
  for entry in person.entries { report.add("      {entry_line(household.entries[entry])}\n") }

  for note in matching_notes(household, at) { add_line(edit report, 6, note) }
}

fn totals(households: [Household]) -> Text {
  outcomes = households.flat_map(household => household.people.map(person => person.fate.outcome))
  entries = households.sum(household => household.entries.size).with_noun("entry", "entries")
  addresses = households.size.with_noun("address", "addresses")
  residents = outcomes.count(outcome => outcome == :resident).with_noun("resident", "residents")
  excluded = outcomes.count(outcome => outcome == :excluded).with_commas()
  to_review = outcomes.count(outcome => outcome == :review).with_commas()
  "{entries} at {addresses}: {residents}, {excluded} excluded, {to_review} to review\n"
}

pub fn full_report(households: [Household]) -> Text {
  var report = ""
  for household in households {
    add_line(edit report, 0, address_of(household))
    for outcome in Outcome.all {
      count = household.people.count(person => person.fate.outcome == outcome)
      if count > 0 or outcome == :resident {
        add_line(edit report, 2, "{heading(outcome)}: {count}")
      }

      for at, person in household.people {
        if person.fate.outcome == outcome { add_person(edit report, household, at) }
      }
    }

    report.add("\n")
  }

  report + totals(households)
}
