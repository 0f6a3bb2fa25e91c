// Reads the clerk's file of decisions, and finds the entries that they name. README.md describes
// how they're written.
import unicode
import ./clerk_lines { InvalidLine, for_each_line }
import ./decisions { Decision, DecisionKind }
import ./report { entry_line }
import ./returns { Entry }

// A decision as the file has it, before its entries have been found.
pub data WrittenDecision { line: Int, kind: DecisionKind, reason: Text, pasted: List<Text> = [] }

pub data InvalidDecision { line: Int, why: Text }

fn WrittenDecision.mistake(self, why: Str) -> InvalidDecision {
  InvalidDecision { line: @line, why }
}

fn unknown_word(line: Int, previous: WrittenDecision?) -> InvalidDecision {
  if previous is some(decision) and decision.pasted.size < decision.kind.entry_count {
    return decision.mistake("expected an entry's line, starting with '- ', on line {line}")
  }

  words = DecisionKind.all.map(kind => "'{kind.name}'").join(", ")
  InvalidDecision { line, why: "a decision starts with one of {words}" }
}

fn check_form(decision: WrittenDecision) {
  if decision.reason.is_empty() {
    fail decision.mistake("a decision's word is followed by a colon and its reason")
  }

  if decision.pasted.size != decision.kind.entry_count {
    needed = decision.kind.entry_count.with_noun("entry", "entries")
    fail decision.mistake("'{decision.kind.name}' takes {needed}, but has {decision.pasted.size}")
  }

  if decision.pasted is [first, second] and first == second {
    fail decision.mistake("it has one entry twice")
  }
}

pub fn read_decisions(text: Str) -> List<WrittenDecision> {
  var decisions = List<WrittenDecision>()
  for_each_line(text, :decisions, (line, written) => {
    if written.starts_with("-") {
      edit decision = decisions.last()
        else fail InvalidDecision { line, why: "this line belongs to no decision" }
      decision.pasted.push(written)
    } else {
      (head, reason) = written.cut(':')
      kind = DecisionKind.from_name(unicode.lower(unicode.trim(head)))
        else fail unknown_word(line, decisions.last())
      decisions.push(WrittenDecision { line, kind, reason: unicode.trim(reason else "") })
    }
  }) catch InvalidLine(e) {
    fail InvalidDecision { line: e.line, why: e.why }
  }

  for decision in decisions { check_form(decision) }
  decisions
}

spec fn is_printed_as(entry: Entry, line: Str) -> Bool {
  entry_line(entry) returns _ and entry_line(entry) == line
}

// For each pasted line, the positions of the entries that the report prints that way.
fn entries_by_line(entries: [Entry], decisions: [WrittenDecision]) -> Map<Text, List<Size>> {
  claim every pasted, found in result {
    every at in found { at < entries.size and is_printed_as(entries[at], pasted) }
  }

  var by_line = Map<Text, List<Size>>()
  for decision in decisions {
    for pasted in decision.pasted { by_line[pasted] = [] }
  }

  if by_line.is_empty() { return by_line }
  for at, entry in entries {
    if edit by_line.get(entry_line(entry)) is some(found) { found.push(at) }
  }

  by_line
}

// For each decision, the positions of its entries, in the order pasted.
fn locate(entries: [Entry], decisions: [WrittenDecision]) -> List<List<Size>> {
  // A decision never lands on a row that reads differently from the one pasted.
  claim if succeeds {
    result.size == decisions.size and every number, decision in decisions {
      result[number].size == decision.pasted.size and every place, at in result[number] {
        at < entries.size and is_printed_as(entries[at], decision.pasted[place])
      }
    }
  }

  by_line = entries_by_line(entries, decisions)
  decisions.map(decision => decision.pasted.map(pasted => {
    match by_line.get(pasted) else panic("every pasted line is a key") {
      [at] => at
      [] => fail decision.mistake("no entry in this run has the line '{pasted}'")
      else => fail decision.mistake("several entries have the line '{pasted}'")
    }
  }))
}

// The entry is as it was, but for decisions in which its very line was pasted.
spec fn is_rightly_marked(entry: Entry, before: Entry, decisions: [WrittenDecision]) -> Bool {
  identical(entry, Entry { ..before, decisions: entry.decisions })
    and every line, recorded in entry.decisions {
      before.decisions.get(line) == recorded or any decision in decisions {
        decision.line == line
          and (recorded.line, recorded.kind, recorded.reason)
            == (line, decision.kind, decision.reason)
          and any pasted in decision.pasted { is_printed_as(before, pasted) }
      }
    }
}

// Records each decision on the entries that it names.
pub fn attach(edit entries: [Entry], decisions: [WrittenDecision]) {
  claim every at, before in old entries { is_rightly_marked(entries[at], before, decisions) }

  // No decision is dropped.
  claim if succeeds {
    every decision in decisions {
      every pasted in decision.pasted {
        any at, before in old entries {
          is_printed_as(before, pasted) and entries[at].decisions.has(decision.line)
        }
      }
    }
  }

  located = locate(entries, decisions)
  for number, decision in decisions {
    for place, at in located[number] {
      partner =
        located[number].first_where(other => other != at).map(other => entries[other].source())
      entries[at].decisions[decision.line] = Decision {
        line: decision.line,
        kind: decision.kind,
        reason: decision.reason,
        partner,
        is_pasted_first: place == 0,
      }
    }
  }
}
