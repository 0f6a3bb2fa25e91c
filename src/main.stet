// roster --rules RULES [--decisions FILE] [--show VIEW] RETURNS...
import cli
import io
import system
import ./census
import ./decisions_file { InvalidDecision, attach, read_decisions }
import ./household { Household }
import ./obedience { check_obedience }
import ./report
import ./returns { Entry, is_standard_column, read_sheet }
import ./rulebook { Rulebook, read_rulebook }
import ./sheets
import ./unmatched_words { unmatched_words }

// Merges duplicate census returns into one roster of usual residents for each address.
data Options {
  rules: cli.File,       // the residence rules, and census day
  decisions: cli.File?,  // what the clerk has decided about particular entries
  show: List<View>,      // what to print: the report by default, or else CSV
  returns: ReturnFiles,  // CSV files, with a row for each person on each return
}

type View = report | residents | reviews | trace
type ReturnFiles = List<cli.File> where it.size > 0

Options is cli.Cli {
  rules as "--rules RULES", decisions as "--decisions FILE", show as "--show", returns as "RETURNS"
}

// Nothing is reported if any file is unusable, since a roster made without it would look complete.
data UnusableFile { message: Text }

fn unusable(file: cli.File, why: Str) -> UnusableFile {
  UnusableFile { message: "{file.text()}: {why}" }
}

fn read_text(file: cli.File) -> Text {
  io.read_text(file.path()) catch e { fail UnusableFile { message: e.unquoted() } }
}

// It's the same however the file's name is spelled.
fn identity_of(file: cli.File) -> (Int, Int) {
  found = io.stat(file.path()) catch e { fail UnusableFile { message: e.unquoted() } }
  stat = found else fail unusable(file, "no such file or folder")
  (stat.device, stat.inode)
}

// A misspelled column would otherwise be read as blank for everyone.
fn check_columns(options: Options, book: Rulebook, columns: Set<Text>) {
  var used = Set<Text>()
  for rule in book.rules {
    for condition in rule.conditions {
      used.add(condition.column)
      if not columns.has(condition.column) and not is_standard_column(condition.column) {
        fail unusable(
          options.rules,
          "line {rule.line}: no file has a column named {condition.column}",
        )
      }
    }
  }

  for column in columns {
    if column.is_empty() or used.has(column) or is_standard_column(column) { continue }
    io.print_error("roster: warning: the column {column} is ignored, as no rule uses it")
  }
}

// It isn't refused, since a batch may simply have no visitors.
fn warn_of_unmatched_words(options: Options, book: Rulebook, entries: [Entry]) {
  for word in unmatched_words(book.rules, entries) {
    place = "{options.rules.text()}: line {word.line}"
    io.print_error("roster: warning: {place}: no entry's {word.column} is '{word.written}'")
  }
}

fn read_entries(options: Options, book: Rulebook) -> List<Entry> {
  var entries = List<Entry>(), columns = Set<Text>(), seen = Set<(Int, Int)>()
  for file in options.returns {
    text = read_text(file)
    identity = identity_of(file)
    if seen.has(identity) { fail unusable(file, "it's named twice") }
    seen.add(identity)
    sheet = read_sheet(file.text(), text, book.census_day) catch e {
      fail unusable(file, e.message)
    }

    columns.extend(sheet.columns)
    entries.append(take sheet.entries)
  }

  check_columns(options, book, columns)
  entries
}

fn at_fault(file: cli.File, decision: InvalidDecision) -> UnusableFile {
  unusable(file, "line {decision.line}: {decision.why}")
}

fn attach_decisions(edit entries: [Entry], file: cli.File) {
  text = read_text(file)
  attach(edit entries, read_decisions(text)) catch e { fail at_fault(file, e) }
}

fn refuse_or_warn_of_decisions(households: [Household], file: cli.File) {
  unheeded = check_obedience(households) catch e { fail at_fault(file, e) }
  for decision in unheeded {
    warning = "line {decision.line}: {decision.source} is still reviewed: {decision.reason}"
    io.print_error(report.printable("roster: warning: {file.text()}: {warning}"))
  }
}

fn run(options: Options) -> Text {
  text = read_text(options.rules)
  book = read_rulebook(text) catch e { fail unusable(options.rules, e.message) }
  var entries = read_entries(options, book)
  if options.decisions is some(file) { attach_decisions(edit entries, file) }
  warn_of_unmatched_words(options, book, entries)
  households = census.reconcile(entries, book.rules)
  if options.decisions is some(file) { refuse_or_warn_of_decisions(households, file) }
  match options.show.last() else :report {
    :report => report.full_report(households)
    :residents => sheets.people_sheet(households, :resident)
    :reviews => sheets.people_sheet(households, :review)
    :trace => sheets.trace_sheet(households)
  }
}

fn main() -> u8 {
  // Otherwise a second --rules or --decisions would replace the first. Only a List may be repeated.
  options = cli.read<Options>("roster", reject_repeats: true) catch e { return cli.report(e) }
  output = run(options) catch e {
    return io.report(2, "roster: {system.unquoted_line(e.message)}")
  }

  io.with_stdout(print => print(output)) catch e {
    return io.report(3, "roster: the output is incomplete: {e}")
  }

  0
}
