// The lines of a file that the clerk writes, which holds rules or decisions.
import unicode

pub data InvalidLine { line: Int, why: Text }

pub type FileKind = rules | decisions

// Whether an editor may show this as several lines. If it were read as one, a comment or a reason
// would swallow the rest.
fn hides_a_line(line: Str) -> Bool {
  unicode.trim(line)
    .char_list()
    .any(c => c is '\r' | '\u{b}' | '\u{c}' | '\u{85}' | '\u{2028}' | '\u{2029}')
}

// The two kinds differ, and making them alike would change which files are refused. A non-breaking
// space can indent a comment only in decisions, and a zero-width space is blank only in rules.
fn is_blank_or_comment(line: Str, kind: FileKind) -> Bool {
  match kind {
    :rules => line.is_blank() or line.trim().starts_with("#")
    :decisions => unicode.trim(line).is_empty() or unicode.trim(line).starts_with("#")
  }
}

// Passes on each line that isn't blank or a comment, with its number and with no spaces around it.
// It checks a line only on reaching it, so that of two faults, the earlier is the one that's named.
pub fn for_each_line<E>(text: Str, kind: FileKind, handle: fn(Int, Str) fails E) {
  for index, written in text.trim_prefix("\u{feff}").lines() {
    line = index + 1
    if hides_a_line(written) {
      fail InvalidLine { line, why: "lines have to end in LF or CR LF" }
    }

    if is_blank_or_comment(written, kind) { continue }
    handle(line, unicode.trim(written))
  }
}
