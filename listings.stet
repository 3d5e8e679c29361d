// Splits a whole listing into lines, and groups its entries under their headings.

import ./entries { Entry, Problem }
import ./sizes { read_size }
import ./unix
import ./words { Cursor, starts_with_digit }

// There's always at least one section, and only the first can lack a heading.
pub data Listing { sections: List<Section> }

// The entries of one directory, in the order they were listed. `path` is its heading, as printed.
pub data Section { path: Text?, entries: List<Entry> = [] }

// Returns the entries of every section. Use `sections` to tell which directory each is in.
pub fn Listing.entries(self) -> List<Entry> { @sections.flat_map(section => section.entries) }

// Lines are numbered from 1.
pub data BadLine { number: Int, line: Text, problem: Problem }

BadLine is Shown {
  fn text(self) -> LogLine { "line {@number} of the listing can't be read: {@problem}" }
}

pub fn read_listing<E>(
  text: Str,
  parse_entry: fn(Str) -> Entry fails Problem,
  on_bad_line: fn(BadLine) fails E,
) -> Listing fails E {
  var sections = List<Section>(), current = Section { path: none }, follows_blank = true
  for index, line in split_lines(text) {
    bare = line.trim_suffix("\r")
    if is_summary(bare) or bare.is_blank() {
      follows_blank = bare.is_blank()
      continue
    }

    // An entry may look like a heading, so it's tried first.
    current.entries.push(parse_entry(line)) catch problem {
      if read_heading(bare, follows_blank) is some(path) {
        finished = replace(edit current, Section { path })
        if finished.path is not none or not finished.entries.is_empty() { sections.push(finished) }
      } else {
        on_bad_line(BadLine { number: index + 1, line, problem })

        // If a message hid the heading after it, that heading's files would go in the section
        // before.
        if is_message(bare) { continue }
      }
    }

    follows_blank = false
  }

  sections.push(current)
  Listing { sections }
}

// A name can end in a carriage return, as the "Icon\r" in a Mac's folders does. So a CR only counts
// as part of the line ending if most of the lines that end have one. With no LF to judge by, a
// final CR is taken for what's left of a CR LF.
fn split_lines(text: Str) -> List<Str> {
  // Where every ending is CR LF, each line that has one is just what comes before it.
  spec parts = text.trim_prefix("\u{feff}").split('\n').list()

  claim result.size == parts.size
  claim if every at in 0..parts.size - 1 { parts[at].ends_with("\r") } {
    every at in 0..parts.size - 1 { result[at].bytes + "\r".bytes == parts[at].bytes }
  }

  lines = text.trim_prefix("\u{feff}").split('\n').list()
  ended = lines[..lines.size - 1]
  uses_crlf = ended.is_empty()
    or ended.count(line => line.ends_with("\r")) > ended.count(line => not line.is_empty()) / 2
  if uses_crlf { lines.map(line => line.trim_suffix("\r")) } else { lines }
}

// Recognizes the totals and the banners that are printed around the entries.
fn is_summary(line: Str) -> Bool {
  var cursor = Cursor(line)
  first = cursor.word()
  second = cursor.word()
  if first.equals_no_case_ascii("total") and cursor.rest().is_blank() {
    return read_size(second) is not none
  }

  // The rest come from dir, which indents them.
  line.starts_with(" Volume in drive ")
    or line.starts_with(" Volume Serial Number is ")
    or (line.starts_with(" ") and line.trim() == "Total Files Listed:")
    or (line.starts_with(" ") and starts_with_digit(first) and second is "File(s)" | "Dir(s)")
}

// Recognizes what a program prints on standard error, as in "ls: cannot access 'a'".
fn is_message(line: Str) -> Bool { line.cut(' ').0.ends_with(":") }

fn read_heading(line: Str, follows_blank: Bool) -> Str? {
  path = line.strip_suffix(":") else return line.strip_prefix(" Directory of ")

  // Without a blank line or a slash, this could be the end of a name that has a line break in it.
  is_set_apart = follows_blank or path.starts_with("./") or path.starts_with("/")
  if is_set_apart and not unix.has_style(line) { path } else { none }
}
