// Once the rosters are made, finds the clerk's decisions that they can't or don't obey.
import ./decisions { Decision, first_decision }
import ./decisions_file { InvalidDecision }
import ./grouping { obstacle }
import ./household { Household, Person }
import ./returns { Entry }

// A decision whose person is reviewed all the same, and why.
pub data Unheeded { line: Int, source: Text, reason: Text }

fn refusal(decision: Decision, why: Str) -> InvalidDecision {
  InvalidDecision { line: decision.line, why }
}

fn check_row(entry: Entry) {
  decisions = entry.decisions.values()
  decision = decisions.first_where(decision => decision.kind != :void) else return
  if entry.flaw is some(flaw) {
    fail refusal(decision, "{entry.source()} can only be voided, since {flaw}")
  }

  if decisions.first_where(other => other.kind == :void) is some(voiding) {
    fail refusal(decision, "{entry.source()} is voided on line {voiding.line}")
  }
}

// Why the `same` on this line couldn't join this person to the one who has its other entry.
fn why_apart(household: Household, person: Person, line: Int) -> Text {
  entries = household.entries
  other = household.people.first_where(other => {
    other.entries != person.entries and other.entries.any(at => entries[at].decisions.has(line))
  }) else return "one person would have entries from two addresses"

  for a in person.entries {
    for b in other.entries {
      found = obstacle(entries[a], entries[b]) else continue
      return "one person would have {entries[a].source()} and {entries[b].source()}, which {found.phrase}"
    }
  }

  panic("only an obstacle stops a `same` at one address")
}

// The person has both entries of each `same` that names one of theirs.
spec fn obeys_each_same(household: Household, person: Person) -> Bool {
  every at in person.entries {
    at < household.entries.size and every line, decision in household.entries[at].decisions {
      decision.kind != :same or any other in person.entries {
        other != at
          and other < household.entries.size
          and household.entries[other].decisions.has(line)
      }
    }
  }
}

fn check_merges(household: Household, person: Person) {
  claim if succeeds { obeys_each_same(household, person) }

  entries = household.entries
  for at in person.entries {
    for line, decision in entries[at].decisions {
      if decision.kind != :same { continue }
      if not person.entries.any(other => other != at and entries[other].decisions.has(line)) {
        fail refusal(decision, why_apart(household, person, line))
      }
    }
  }
}

fn check_outcomes(entries: [Entry]) {
  counting = first_decision(entries, :resident) else return
  excluding = first_decision(entries, :exclude) else return
  fail InvalidDecision {
    line: max(counting.line, excluding.line),
    why: "one person gets 'resident' on line {counting.line} and 'exclude' on line {excluding.line}",
  }
}

// The person has each outcome that the clerk gave them, or else that decision is listed.
spec fn is_obeyed_or_listed(household: Household, person: Person, listed: [Unheeded]) -> Bool {
  every at in person.entries {
    at < household.entries.size and every _, decision in household.entries[at].decisions {
      decision.kind.outcome is none
        or decision.kind.outcome == person.fate.outcome
        or any unheeded in listed { unheeded.line == decision.line }
    }
  }
}

spec fn is_heeded(household: Household, people: [Person], listed: [Unheeded]) -> Bool {
  every person in people {
    obeys_each_same(household, person) and is_obeyed_or_listed(household, person, listed)
  }
}

fn unheeded_for(entries: [Entry], person: Person) -> List<Unheeded> {
  claim every entry in entries {
    every _, decision in entry.decisions {
      decision.kind.outcome is none
        or decision.kind.outcome == person.fate.outcome
        or any unheeded in result { unheeded.line == decision.line }
    }
  }

  entries.flat_map(entry => entry.decisions.values().filter_map(decision => {
    if (try decision.kind.outcome) == person.fate.outcome { return none }
    Unheeded { line: decision.line, source: entry.source(), reason: person.fate.reason }
  }))
}

// Refuses a decision that's at fault. Returns those that must wait for a review, in the file's
// order.
pub fn check_obedience(households: [Household]) -> List<Unheeded> {
  claim if succeeds {
    every household in households { is_heeded(household, household.people, result) }
  }

  for household in households {
    for entry in household.entries { check_row(entry) }
  }

  var unheeded = List<Unheeded>()
  for done, household in households {
    for number, person in household.people {
      invariant every earlier in households[..done] { is_heeded(earlier, earlier.people, unheeded) }
      invariant is_heeded(household, household.people[..number], unheeded)

      if person.entries.all(at => household.entries[at].decisions.is_empty()) { continue }
      check_merges(household, person)
      own = person.entries.map(at => household.entries[at])
      check_outcomes(own)
      unheeded.append(unheeded_for(own, person))
    }
  }

  unheeded.sorted_by(decision => decision.line)
}
