// Reconciles one address: finds its people, and decides what becomes of each.
import ./grouping { is_safe_group }
import ./links { Link, are_joined, has_more_than_a_name, is_match }
import ./matching { match_entries }
import ./residence { Decision, Reason, decide }
import ./returns { Entry }
import ./rulebook { Rule }

// `entries` holds positions in the household's entries.
pub data Person { entries: List<Size>, decision: Decision }

pub type Household {
  pub readonly entries: List<Entry>,
  pub readonly people: List<Person>,
  pub readonly merges: List<Link>,
  pub readonly doubts: List<List<Doubt>>,  // For each person.
}
  // Nobody is made of two entries from one return, or of a parent's and a child's. A flawed entry
  // is never merged.
  claim every person in @people { is_safe_group(@entries, person.entries) }
  // Every entry leads to exactly one person, and so to one decision and its reason.
  claim every entry in 0..@entries.size { @people.count(person => person.entries.has(entry)) == 1 }
  // Two entries are one person just when a chain of matches joins them.
  claim every link in @merges { is_match(@entries, link) }
  claim every person in @people {
    every a in person.entries {
      every b in 0..@entries.size { person.entries.has(b) == are_joined(@merges, a, b) }
    }
  }
  // No step in that chain rests on a name alone.
  claim every link in @merges { has_more_than_a_name(@entries, link) }

// Another person who may be the same one, and the strongest link with them.
pub data Doubt { person: Size, link: Link }

fn doubts_by_person(groups: [List<Size>], links: [Link]) -> List<List<Doubt>> {
  var person_of = Map<Size, Size>()
  for person, group in groups {
    for entry in group { person_of[entry] = person }
  }

  var doubts = List.filled(groups.size, List<Doubt>()), seen = Set<(Size, Size)>()
  for link in links.sorted_by(link => link.evidence.rank()) {
    a = person_of.get(link.first) else panic("every entry is in a group")
    b = person_of.get(link.second) else panic("every entry is in a group")
    pair = (min(a, b), max(a, b))
    if seen.has(pair) { continue }
    seen.add(pair)
    doubts[a].push(Doubt { person: b, link })
    doubts[b].push(Doubt { person: a, link })
  }

  doubts
}

fn flaw_of(entries: [Entry]) -> Text? { entries.filter_map(entry => entry.flaw).first() }

// More entries, ages and birth dates each make a person better known.
fn detail(entries: [Entry]) -> Int {
  entries.size
    + entries.count(entry => entry.birth is not none)
    + entries.count(entry => entry.birth?.date is not none)
}

// Holds people back for review until no two of the others may be one person. Those with the fewest
// doubts are kept first, so that an entry that resembles two people is held, and they aren't.
fn choose_held(people: [List<Entry>], doubts: [List<Doubt>]) -> List<Bool> {
  var is_held = people.map(entries => flaw_of(entries) is not none)
  order =
    List.filled_by(people.size, at => at).sorted_by(at => (doubts[at].size, -detail(people[at])))
  for person in order {
    if is_held[person] { continue }
    for doubt in doubts[person] { is_held[doubt.person] = true }
  }

  is_held
}

fn decide_all(
  entries: [Entry],
  groups: [List<Size>],
  doubts: [List<Doubt>],
  rules: [Rule],
) -> List<Decision> {
  people = groups.map(group => group.map(at => entries[at]))
  is_held = choose_held(people, doubts)
  List.filled_by(people.size, at => {
    if flaw_of(people[at]) is some(flaw) {
      Decision { outcome: :review, reason: "The entry needs correcting: {flaw}" }
    } else if is_held[at] {
      Decision { outcome: :review, reason: "Possible duplicate, neither merged nor counted" }
    } else {
      decide(rules, people[at])
    }
  })
}

pub fn Household.new(take entries: List<Entry>, rules: [Rule]) -> Household {
  claim identical(result.entries, old entries)

  matches = match_entries(entries)
  doubts = doubts_by_person(matches.groups, matches.doubts)
  decisions = decide_all(entries, matches.groups, doubts, rules)
  var people = List<Person>()
  for at, group in matches.groups {
    people.push(Person { entries: group, decision: decisions[at] })
  }

  Household { entries, people, merges: matches.merges, doubts }
}

pub fn Household.send_to_review(edit self, person: Size, take reason: Reason) {
  @people[person].decision = Decision { outcome: :review, reason }
}
