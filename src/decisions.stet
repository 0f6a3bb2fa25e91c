// The clerk's decisions, as they're recorded on each entry that they name.
import ./residence { Fate }
import ./returns { Entry }
import ./rulebook { Outcome }

pub table DecisionKind | entry_count: Int | outcome: Outcome? {
  void                 | 1                | :excluded
  different            | 2                | none
  same                 | 2                | none
  resident             | 1                | :resident
  exclude              | 1                | :excluded
}

// The decision's line identifies it.
pub data Decision {
  line: Int,
  kind: DecisionKind,
  reason: Text,
  partner: Text?,  // The source of the decision's other entry, if it has two.
  is_pasted_first: Bool,
}

pub fn has_decision(entry: Entry, kind: DecisionKind) -> Bool {
  entry.decisions.any((_, decision) => decision.kind == kind)
}

// One decision of this kind names both entries.
pub spec fn are_named_by(kind: DecisionKind, a: Entry, b: Entry) -> Bool {
  any line, decision in a.decisions {
    decision.kind == kind and b.decisions.get(line) is some(other) and other.kind == kind
  }
}

pub fn are_parted(a: Entry, b: Entry) -> Bool {
  claim result == are_named_by(:different, a, b) and result == are_named_by(:different, b, a)

  // One entry may have been parted from thousands of others.
  fewer = if a.decisions.size <= b.decisions.size { a.decisions } else { b.decisions }
  fewer.any((line, _) => {
    a.decisions.get(line)?.kind == :different and b.decisions.get(line)?.kind == :different
  })
}

// A `different` names an entry of each of two people, who may be at two addresses.
pub spec fn are_called_different(
  entries: [Entry],
  group: [Size],
  other_entries: [Entry],
  other: [Size],
) -> Bool {
  any a in group {
    any b in other {
      a < entries.size
        and b < other_entries.size
        and are_named_by(:different, entries[a], other_entries[b])
    }
  }
}

pub fn are_people_parted(
  entries: [Entry],
  group: [Size],
  other_entries: [Entry],
  other: [Size],
) -> Bool {
  claim result == are_called_different(entries, group, other_entries, other)

  group.any(a => {
    not entries[a].decisions.is_empty() and other.any(b => are_parted(entries[a], other_entries[b]))
  })
}

// Whether the clerk has left it open that these two are one person.
pub fn may_compare(a: Entry, b: Entry) -> Bool {
  not has_decision(a, :void) and not has_decision(b, :void) and not are_parted(a, b)
}

// It has a mistake, and the clerk hasn't voided it.
pub fn needs_correcting(entry: Entry) -> Bool {
  entry.flaw is not none and not has_decision(entry, :void)
}

// Of the decisions of this kind on any of these entries, the first in the file.
pub fn first_decision(entries: [Entry], kind: DecisionKind) -> Decision? {
  claim (result is not none) == any_has_decision(entries, kind)

  entries
    .flat_map(entry => entry.decisions.values())
    .filter(decision => decision.kind == kind)
    .min_by(decision => decision.line)
}

pub spec fn any_has_decision(entries: [Entry], kind: DecisionKind) -> Bool {
  any entry in entries { has_decision(entry, kind) }
}

// The outcome that the clerk gave the person who has these entries, if any.
pub spec fn outcome_by_decisions(entries: [Entry]) -> Outcome? {
  if any_has_decision(entries, :void) { return :excluded }
  match (any_has_decision(entries, :resident), any_has_decision(entries, :exclude)) {
    (false, false) => none
    (true, false) => :resident
    (false, true) => :excluded
    (true, true) => :review
  }
}

fn Decision.giving(self, outcome: Outcome) -> Fate {
  Fate { outcome, reason: "{@reason} (decision on line {@line})" }
}

pub fn fate_by_decisions(entries: [Entry]) -> Fate? {
  claim result?.outcome == outcome_by_decisions(entries)

  if first_decision(entries, :void) is some(decision) { return decision.giving(:excluded) }
  match (first_decision(entries, :resident), first_decision(entries, :exclude)) {
    (none, none) => none
    (some(decision), none) => decision.giving(:resident)
    (none, some(decision)) => decision.giving(:excluded)
    // Nobody sees this, since `check_obedience` refuses the run.
    (some(_), some(_)) => Fate { outcome: :review, reason: "The decisions disagree" }
  }
}
