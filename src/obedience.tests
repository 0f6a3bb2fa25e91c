import random
import ./decisions { DecisionKind }
import ./report { matching_notes }
import ./samples { exclude_visitors, household_of, households_under }

// The refusal, or else the lines of the decisions that get a warning.
fn response(rows: [Text], decisions: [Text]) -> Text {
  household = household_of(rows, decisions)
  unheeded = check_obedience([household]) catch e { return "{e.line}: {e.why}" }
  "{unheeded.map(decision => decision.line)}"
}

test "a flawed or voided row takes no other decision" {
  decision =
    each("resident 0", "exclude 0", "different 0 1", "different 1 0", "same 0 1", "same 1 0")
  rows: List<Text> = ["A,Al,Lee,,40", "B,Al,Lee,,40"]
  expect response(rows, ["void 0", decision]) == "11: in:2 is voided on line 1"
  expect response(rows, [decision, "void 0"]) == "1: in:2 is voided on line 11"
  expect response(["A,,Lee", "B,Al,Lee"], [decision])
    == "1: in:2 can only be voided, since there's no given name"
}

test "one person can't get both outcomes, even by two entries or while held" {
  rows: List<Text> = ["A,Al,Lee,,40", "B,Al,Lee,,40", "C,Al,Lee"]
  (at, other) = each((0, 0), (0, 1), (2, 2))
  expect response(rows, ["exclude {at}", "resident {other}"])
    == "11: one person gets 'resident' on line 11 and 'exclude' on line 1"
}

test "each decision on a possible duplicate who's held gets a warning, and no other does" {
  (word, other) = (each("resident", "exclude"), each("resident", "exclude"))
  rows: List<Text> = ["A,Al,Lee", "B,Al,Lee,,40", "C,Al,Lee"]
  expect response(rows, ["{word} 2", "{other} 1", "{word} 0", "{word} 2"]) == "[1, 21, 31]"
}

test "a 'same' can't join two who must stay apart, alone or in a chain" {
  (row, why) = each(
    ("A,Bo,Day,,40", "are on one return"),
    ("C,Bo,Day,,44", "have ages more than three years apart"),
    ("C,Bo,Day,1993-06-01", "have ages more than three years apart"),
    ("C,Bo,Day Jr,,40", "have different suffixes"),
  )
  rows: List<Text> = ["A,Al,Lee Sr,,40", "B,Cy,Fox", row]
  refusal = "one person would have in:2 and in:4, which {why}"
  expect response(rows, ["same 2 0"]) == "1: {refusal}"
  expect response(rows, ["same 0 1", "same 1 2"]) == "11: {refusal}"
  expect response(rows, ["same 1 2", "same 0 1"]) == "11: {refusal}"
}

test "a 'same' can't join two whom a 'different' parts, wherever that is in the file" {
  rows: List<Text> = ["A,Al,Lee,,40", "B,Cy,Fox", "C,Bo,Day"]
  refusal = "one person would have in:2 and in:4, which are parted by a 'different'"
  expect response(rows, ["same 0 2", "different 0 2"]) == "1: {refusal}"
  expect response(rows, ["different 2 0", "same 0 1", "same 1 2"]) == "21: {refusal}"
}

test "a 'same' can't give one person both outcomes" {
  expect response(["A,Al,Lee", "B,Cy,Fox"], ["resident 0", "exclude 1", "same 0 1"])
    == "11: one person gets 'resident' on line 1 and 'exclude' on line 11"
}

// A few returns from two homes, whose rows are easy to confuse.
table Given | text: Str {
  robert    | "Robert"
  bob       | "Bob"
  senior    | "Bob Sr"
  junior    | "Bob Jr"
  sunny     | "Sunny"
}

table Born | cells: Str    | age: Int? {
  dated    | "1990-01-02," | 40
  forty    | ",40"         | 40
  older    | ",43"         | 43
  younger  | ",39"         | 39
  unknown  | ","           | none
  flawed   | ",old"        | none
}

type Form = a | b | c | d | next_door
data Row { form: Form, given: Given, born: Born, is_visitor: Bool }
type Rows = List<Row> where 2 <= it.size <= 7

fn Row.text(self) -> Text {
  address = if @form == :next_door { "2 Oak St" } else { "1 Oak St" }
  "{@form.name},{address},{@given.text},Lee,{@born.cells},{if @is_visitor { "visitor" } else { "" }}"
}

// A decision, and the rows that it names.
data Choice { kind: DecisionKind, rows: List<Size> }
type Draws = List<(DecisionKind, u8, u8)> where it.size <= 10

fn households_after(rows: [Row], choices: [Choice]) -> List<Household> {
  header = "return,address,given_name,family_name,birth_date,age,situation"
  decisions = choices.map(choice => choice.kind.name + choice.rows.map(at => " {at}").join(""))
  households_under(header, rows.map(row => row.text()), exclude_visitors, decisions)
}

// What the views show of a person.
data ShownPerson { rows: List<Int>, outcome: Text, reason: Text, notes: List<Text> }

fn people_in(households: [Household]) -> List<ShownPerson> {
  households.flat_map(household => List.filled_by(household.people.size, at => {
    person = household.people[at]
    ShownPerson {
      rows: person.entries.map(entry => household.entries[entry].line - 2),
      outcome: person.fate.outcome.name,
      reason: person.fate.reason,
      notes: matching_notes(household, at),
    }
  }))
}

// A plain model of `same`. It numbers each row's person, as matching and then each `same` say.
fn model_people(rows: [Row], choices: [Choice]) -> List<Int> {
  matched = people_in(households_after(rows, choices.filter(choice => choice.kind != :same)))
  var people: List<Int> = List.filled_by(rows.size, at => {
    matched.find_where(person => person.rows.has(at)) else panic("no row is lost")
  })

  for choice in choices {
    if choice.kind != :same { continue }
    (kept, dropped) = (people[choice.rows[0]], people[choice.rows[1]])
    people = people.map(person => if person == dropped { kept } else { person })
  }

  people
}

fn model_refuses(rows: [Row], choices: [Choice]) -> Bool {
  people = model_people(rows, choices)
  for choice in choices {
    for at in choice.rows {
      is_voided = choices.has(Choice { kind: :void, rows: [at] })
      if choice.kind != :void and (is_voided or rows[at].born == :flawed) { return true }
    }
  }

  for at, a in rows {
    for other, b in rows {
      if people[at] != people[other] { continue }
      if choices.has(Choice { kind: :resident, rows: [at] })
          and choices.has(Choice { kind: :exclude, rows: [other] }) {
        return true
      }

      if at == other { continue }
      if a.form == b.form
          or a.form == :next_door
          or (a.born.age is some(age) and b.born.age is some(other_age) and age > other_age + 3)
          or (a.given == :senior and b.given == :junior)
          or choices.has(Choice { kind: :different, rows: [at, other] }) {
        return true
      }
    }
  }

  false
}

fn is_refused(rows: [Row], choices: [Choice]) -> Bool {
  _ = check_obedience(households_after(rows, choices)) catch _ { return true }
  false
}

// Adds the drawn decisions one at a time, as a clerk would, and takes back each that's refused.
fn accepted_choices(rows: [Row], draws: Draws) -> List<Choice> {
  var accepted = List<Choice>()
  for (kind, first, step) in draws {
    at = first % rows.size
    pair: List<Size> = [at, (at + 1 + step % (rows.size - 1)) % rows.size]
    tried = accepted + [Choice { kind, rows: pair[..kind.entry_count] }]
    refused = model_refuses(rows, tried)
    expect is_refused(rows, tried) == refused and is_refused(rows, tried.reversed()) == refused
    if not refused { accepted = tried }
  }

  accepted
}

test "decisions are refused just for cause, and the rest are obeyed and shown, or warned of" (
  rows: Rows,
  draws: Draws,
) {
  choices = accepted_choices(rows, draws)
  households = households_after(rows, choices)
  warned = check_obedience(households).map(decision => decision.line)
  shown = people_in(households)
  people = model_people(rows, choices)
  for person in shown {
    for at, number in people {
      expect person.rows.has(at) == (number == people[person.rows[0]])
    }
  }

  for number, choice in choices {
    line = number * 10 + 1
    own = choice.rows.map(at => shown.first_where(person => person.rows.has(at)) else panic("lost"))
    sources = choice.rows.map(at => "in:{at + 2}")
    grounds = "(Why; decision on line {line})"
    is_held = own[0].outcome == "review"
    expect warned.has(line) == (is_held and choice.kind is :resident | :exclude)
    match choice.kind {
      :same => expect own[0].notes.has("Merged {sources[0]} and {sources[1]} {grounds}")
      :different => {
        expect own[0].notes.has("Not {sources[1]} {grounds}")
        expect own[1].notes.has("Not {sources[0]} {grounds}")
      }
      :resident | :exclude if is_held => {
        expect own[0].reason.starts_with("Possible duplicate")
          or own[0].reason.starts_with("Someone with")
      }
      :void | :resident | :exclude => {
        first = choices.find_where(other => {
          other.kind == choice.kind and own[0].rows.has(other.rows[0])
        }) else panic("this is one")

        expect own[0].reason == "Why (decision on line {first * 10 + 1})"
        expect own[0].outcome == if choice.kind == :resident { "resident" } else { "excluded" }
      }
    }
  }
}

test "the order of the decisions never changes who is merged or counted" (
  rows: Rows,
  draws: Draws,
  seed: u32,
) {
  choices = accepted_choices(rows, draws)
  var shuffled = copy choices, rng = random.new(seed)
  rng.shuffle(edit shuffled)
  expect people_in(households_after(rows, shuffled)).map(person => (person.rows, person.outcome))
    == people_in(households_after(rows, choices)).map(person => (person.rows, person.outcome))
}
