// Reconciles one address: finds its people, and decides what becomes of each.
import ./decisions { fate_by_decisions, needs_correcting, outcome_by_decisions }
import ./grouping { is_safe_group }
import ./links { Link, has_more_than_a_name }
import ./matching { match_entries }
import ./merges { Merge, are_joined, is_justified }
import ./residence { Fate, Reason, fate_by_rules }
import ./returns { Entry }
import ./rule_meaning { outcome_by_rules }
import ./rulebook { Outcome, Rule }
import ./telling_apart { are_a_generation_apart, may_be_confused, may_be_one }

// `entries` holds positions in the household's entries.
pub data Person { entries: List<Size>, fate: Fate }

pub type Household {
  pub readonly entries: List<Entry>,
  pub readonly people: List<Person>,
  pub readonly merges: List<Merge>,
  pub readonly doubts: List<List<Doubt>>,  // For each person.
}
  // Nobody is made of two entries from one return, of a parent's and a child's, or of two that the
  // clerk calls different. A flawed or voided entry is never merged.
  claim every person in @people { is_safe_group(@entries, person.entries) }
  claim every person in @people { not person.entries.is_empty() }
  // Every entry leads to exactly one person, and so to one outcome and its reason.
  claim every entry in 0..@entries.size { @people.count(person => person.entries.has(entry)) == 1 }
  // Two entries are one person just when a chain of matches and `same` decisions joins them.
  claim every merge in @merges { is_justified(@entries, merge) }
  claim every person in @people {
    every a in person.entries {
      every b in 0..@entries.size { person.entries.has(b) == are_joined(@merges, a, b) }
    }
  }
  // No match in that chain rests on a name alone.
  claim every merge in @merges {
    if merge is :matched(link) { has_more_than_a_name(@entries, link) }
  }
  // A flawed entry is never counted or excluded, unless it's voided.
  claim every person in @people {
    if is_flawed(@entries, person.entries) { person.fate.outcome == :review }
  }
  // Of two people who are in doubt with each other, at least one is reviewed.
  claim are_mutual(@doubts) and @doubts.size == @people.size
  claim every at, person in @people {
    person.fate.outcome == :review
      or every doubt in @doubts[at] { @people[doubt.person].fate.outcome == :review }
  }
  // Any two who may be one are in doubt with each other.
  claim every at, person in @people {
    every other_at, other in @people {
      if are_possibly_one(@entries, person.entries, other.entries) {
        is_in_doubt_with(@doubts[at], other_at)
      }
    }
  }
  // A father and son are never in doubt with each other, and nor are people with nothing in common
  // or those whom the clerk calls different.
  claim every at, person in @people {
    every doubt in @doubts[at] {
      may_be_confused(@entries, person.entries, @people[doubt.person].entries)
    }
  }

// Another person who may be the same one, and the strongest link with them.
pub data Doubt { person: Size, link: Link }

pub spec fn is_flawed(entries: [Entry], group: [Size]) -> Bool {
  any at in group { at < entries.size and needs_correcting(entries[at]) }
}

// What the clerk's decisions give for all of one person's entries, or else the clerk's rules. It's
// none if one of the entries needs correcting.
pub spec fn outcome_for(entries: [Entry], group: [Size], rules: [Rule]) -> Outcome? {
  opaque

  if not every at in group { at < entries.size and not needs_correcting(entries[at]) } {
    return none
  }

  own = group.map(at => entries[at])
  outcome_by_decisions(own) else outcome_by_rules(rules, own)
}

pub spec fn follows_clerk(entries: [Entry], person: Person, rules: [Rule]) -> Bool {
  outcome_for(entries, person.entries, rules) == person.fate.outcome
}

pub spec fn are_possibly_one(entries: [Entry], group: [Size], other: [Size]) -> Bool {
  any first in group {
    any second in other {
      not group.has(second) and may_be_one(entries, first, second, group, other)
    }
  }
}

spec fn is_in_doubt_with(doubts: [Doubt], other: Int) -> Bool {
  any doubt in doubts { doubt.person == other }
}

spec fn are_mutual(doubts: [List<Doubt>]) -> Bool {
  every at, own in doubts {
    every doubt in own {
      doubt.person < doubts.size
        and doubt.person != at
        and is_in_doubt_with(doubts[doubt.person], at)
    }
  }
}

spec fn connects(link: Link, group: [Size], other: [Size]) -> Bool {
  (group.has(link.first) and other.has(link.second))
    or (group.has(link.second) and other.has(link.first))
}

spec fn is_recorded(link: Link, groups: [List<Size>], doubts: [List<Doubt>]) -> Bool {
  doubts.size == groups.size and every at, group in groups {
    every other_at, other in groups {
      if group.has(link.first) and other.has(link.second) { is_in_doubt_with(doubts[at], other_at) }
    }
  }
}

fn people_by_entry(groups: [List<Size>]) -> Map<Size, Size> {
  claim every entry, person in result { person < groups.size and groups[person].has(entry) }

  var person_of = Map<Size, Size>()
  for person, group in groups {
    for entry in group { person_of[entry] = person }
  }

  person_of
}

fn doubts_by_person(groups: [List<Size>], links: [Link]) -> List<List<Doubt>> {
  proved require every at, group in groups {
    every other_at, other in groups {
      at == other_at or every entry in group { not other.has(entry) }
    }
  }

  proved require every link in links {
    every group in groups { not (group.has(link.first) and group.has(link.second)) }
  }

  claim result.size == groups.size and are_mutual(result)
  claim every link in links { is_recorded(link, groups, result) }
  claim every at, own in result {
    every doubt in own {
      links.has(doubt.link) and connects(doubt.link, groups[at], groups[doubt.person])
    }
  }

  person_of = people_by_entry(groups)
  var doubts = List.filled(groups.size, List<Doubt>()), seen = Set<(Size, Size)>()
  ranked = links.sorted_by(link => link.evidence.rank())
  for done, link in ranked {
    invariant every earlier in ranked[..done] { is_recorded(earlier, groups, doubts) }
    invariant every pair in seen {
      pair.0 < doubts.size and is_in_doubt_with(doubts[pair.0], pair.1)
    }

    invariant doubts.size == groups.size and are_mutual(doubts)
    invariant every at, own in doubts {
      every doubt in own {
        links.has(doubt.link) and connects(doubt.link, groups[at], groups[doubt.person])
      }
    }

    a = person_of.get(link.first) else panic("every entry is in a group")
    b = person_of.get(link.second) else panic("every entry is in a group")
    pair = (min(a, b), max(a, b))
    if seen.has(pair) { continue }
    seen.add(pair)
    doubts[a].push(Doubt { person: b, link })
    doubts[b].push(Doubt { person: a, link })
  }

  doubts
}

fn flaw_of(entries: [Entry]) -> Text? {
  claim (result is none) == every entry in entries { not needs_correcting(entry) }

  entries.first_where(needs_correcting)?.flaw
}

// More entries, ages and birth dates each make a person better known.
fn detail(entries: [Entry]) -> Int {
  entries.size
    + entries.count(entry => entry.birth is not none)
    + entries.count(entry => entry.birth?.date is not none)
}

fn hold_all(edit is_held: [Bool], doubts: [Doubt]) {
  claim every at in 0..is_held.size {
    is_held[at] == ((old is_held)[at] or is_in_doubt_with(doubts, at))
  }

  for doubt in doubts { is_held[doubt.person] = true }
}

// Holds people back for review until no two of the others may be one person. Those with the fewest
// doubts are kept first, so that an entry that resembles two people is held, and they aren't.
fn choose_held(people: [List<Entry>], doubts: [List<Doubt>]) -> List<Bool> {
  proved require doubts.size == people.size and are_mutual(doubts)
  claim result.size == people.size
  claim every at in 0..people.size {
    result[at]
      == (flaw_of(people[at]) is not none or any doubt in doubts[at] { not result[doubt.person] })
  }

  var is_held = people.map(entries => flaw_of(entries) is not none)

  // A flawed entry is reviewed anyway, so resembling one mustn't count against anybody.
  rivals = doubts.map(own => own.count(doubt => not is_held[doubt.person]))
  order = List.filled_by(people.size, at => at).sorted_by(at => (rivals[at], -detail(people[at])))
  for done, person in order {
    invariant every at in order[..done] {
      is_held[at] or every doubt in doubts[at] { is_held[doubt.person] }
    }

    invariant every at in 0..people.size {
      if is_held[at] and flaw_of(people[at]) is none {
        any doubt in doubts[at] {
          not is_held[doubt.person] and order[..done].has(doubt.person)
        }
      }
    }

    if is_held[person] { continue }
    hold_all(edit is_held, doubts[person])
  }

  is_held
}

fn fate_of(entries: [Entry], is_held: Bool, rules: [Rule]) -> Fate {
  claim result.outcome
    == if is_held or flaw_of(entries) is not none {
      :review
    } else {
      outcome_by_decisions(entries) else outcome_by_rules(rules, entries)
    }

  if flaw_of(entries) is some(flaw) {
    Fate { outcome: :review, reason: "The entry needs correcting: {flaw}" }
  } else if is_held {
    Fate { outcome: :review, reason: "Possible duplicate, neither merged nor counted" }
  } else {
    fate_by_decisions(entries) else fate_by_rules(rules, entries)
  }
}

// The clerk's decisions or rules stand, unless the person is reviewed for a flaw, or in favor of
// someone who may be the same person and for whom they do stand.
spec fn is_decided_fairly(
  entries: [Entry],
  people: [Person],
  doubts: [Doubt],
  person: Person,
  rules: [Rule],
) -> Bool {
  follows_clerk(entries, person, rules)
    or (person.fate.outcome == :review
      and (is_flawed(entries, person.entries) or any doubt in doubts {
        doubt.person < people.size and follows_clerk(entries, people[doubt.person], rules)
      }))
}

fn with_fates(
  entries: [Entry],
  groups: [List<Size>],
  doubts: [List<Doubt>],
  rules: [Rule],
) -> List<Person> {
  proved require doubts.size == groups.size and are_mutual(doubts)
  proved require every group in groups {
    every at in group { at < entries.size }
  }

  claim result.map(person => person.entries) == groups
  claim every at, person in result {
    is_decided_fairly(entries, result, doubts[at], person, rules)
  }

  claim every at, person in result {
    person.fate.outcome == :review
      or every doubt in doubts[at] { result[doubt.person].fate.outcome == :review }
  }

  people = groups.map(group => group.map(at => entries[at]))
  is_held = choose_held(people, doubts)
  List.filled_by(people.size, at => {
    Person { entries: groups[at], fate: fate_of(people[at], is_held[at], rules) }
  })
}

// Each person has the outcome that the clerk gives, or else is reviewed for a flaw, or in favor of
// another who may be the same. So a father and son can only lose their places to a third person.
pub spec fn Household.is_decided_by(self, rules: [Rule]) -> Bool {
  every person in @people {
    follows_clerk(@entries, person, rules)
      or (person.fate.outcome == :review
        and (is_flawed(@entries, person.entries) or any other in @people {
          other.entries != person.entries
            and follows_clerk(@entries, other, rules)
            and may_be_confused(@entries, person.entries, other.entries)
        }))
  }
}

pub fn Household.new(take entries: List<Entry>, rules: [Rule]) -> Household {
  claim identical(result.entries, old entries)
  claim result.is_decided_by(rules)

  matches = match_entries(entries)
  doubts = doubts_by_person(matches.groups, matches.doubts)
  prove every at, group in matches.groups {
    every other_at, other in matches.groups {
      if are_possibly_one(entries, group, other) { is_in_doubt_with(doubts[at], other_at) }
    }
  }

  people = with_fates(entries, matches.groups, doubts, rules)
  Household { entries, people, merges: matches.merges, doubts }
}

pub fn Household.send_to_review(edit self, person: Size, take reason: Reason) {
  claim identical(@entries, old @entries) and @people.size == old @people.size
  claim every at, before in old @people {
    @people[at].entries == before.entries
      and @people[at].fate.outcome == if at == person { :review } else { before.fate.outcome }
  }

  @people[person].fate = Fate { outcome: :review, reason }
}

// The plainest case, which holds whatever their names, returns and relationships are.
pub proof fn father_and_son_both_survive(father: Entry, son: Entry, rules: [Rule]) {
  require are_a_generation_apart(father, son) and father.flaw is none and son.flaw is none

  claim if Household([father, son], rules) returns household {
    every person in household.people {
      person.entries.size == 1 and follows_clerk(household.entries, person, rules)
    }
  }

  if Household([father, son], rules) returns household {
    prove household.entries.size == 2
      and are_a_generation_apart(household.entries[0], household.entries[1])
      and are_a_generation_apart(household.entries[1], household.entries[0])
    prove every person in household.people { not (person.entries.has(0) and person.entries.has(1)) }
    prove every person in household.people { person.entries == [0] or person.entries == [1] } by {
      prove person.entries.count_of(person.entries[0]) == person.entries.size
    }

    prove every person in household.people {
      every other in household.people {
        if may_be_confused(household.entries, person.entries, other.entries) {
          person.entries == other.entries
        }
      }
    }
  }
}

// Two people who may be one are never both counted, nor is one counted and the other excluded.
pub proof fn nobody_is_counted_twice(household: Household, at: Size, other_at: Size) {
  require at < household.people.size and other_at < household.people.size

  spec person = household.people[at]
  spec other = household.people[other_at]
  claim if are_possibly_one(household.entries, person.entries, other.entries) {
    person.fate.outcome == :review or other.fate.outcome == :review
  }
}
