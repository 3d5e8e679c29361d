// Splits a listing into lines, and finds what each one is.

part of listings

// A name can end in a carriage return, as the "Icon\r" in a Mac's folders does. So a CR only counts
// as part of the line ending if most of the lines that end have one. With no LF to judge by, a
// final CR is taken for what's left of a CR LF.
pub fn split_lines(text: Str) -> List<Str> {
  spec parts = text.trim_prefix("\u{feff}").split('\n').list()

  // No line is lost or moved, and none loses more than a final CR.
  claim result.size == parts.size
  claim every at in 0..parts.size {
    result[at] == parts[at] or result[at].bytes + "\r".bytes == parts[at].bytes
  }

  // Where every ending is CR LF, each line that has one is just what comes before it.
  claim if every at in 0..parts.size - 1 { parts[at].ends_with("\r") } {
    every at in 0..parts.size - 1 { result[at].bytes + "\r".bytes == parts[at].bytes }
  }

  lines = text.trim_prefix("\u{feff}").split('\n').list()
  ended = lines[..lines.size - 1]
  uses_crlf = ended.is_empty()
    or ended.count(line => line.ends_with("\r")) > ended.count(line => not line.is_empty()) / 2
  if uses_crlf { lines.map(line => line.trim_suffix("\r")) } else { lines }
}

// A line is one of these things. A lost heading is a bad line that may have been a heading.
pub type Role = entry(Entry) | heading(Text) | passed_over | bad(BadLine) | lost_heading(BadLine)

// What the lines so far say about the next one.
data Context {
  follows_blank: Bool = true,
  has_begun: Bool = false,  // whether there's been an entry or a heading, even a lost one
}

inline fn Context.sort_line(edit self, number: Int, line: Str, options: Options) -> Role {
  // Where most endings are a bare LF, `split_lines` leaves each CR, since it may be a name's. Only
  // an entry can end in a name, so to any other line it's still part of the ending.
  bare = line.trim_suffix("\r")

  // An entry may look like another kind of line, so it's tried first.
  role = Role.entry(read_entry(line, options)) catch problem {
    if is_passed_over(bare) {
      :passed_over
    } else {
      match read_heading(bare, @follows_blank, options.unquote) {
        some(:path(path)) => :heading(path)
        some(:misquoted) => :lost_heading(BadLine { number, line, problem: :bad_quoting })
        none if @may_be_heading(bare, problem) => :lost_heading(BadLine { number, line, problem })
        none => :bad(BadLine { number, line, problem })
      }
    }
  }

  if role is :entry(_) | :heading(_) | :lost_heading(_) { @has_begun = true }

  // If a message hid the heading after it, that heading's files would go in the section before.
  @follows_blank = bare.is_blank() or (@follows_blank and is_message(bare))
  role
}

// Says whether a bad line could be all or part of a heading. Before any entry or heading, it's
// likelier to be a server's greeting.
fn Context.may_be_heading(self, line: Str, problem: Problem) -> Bool {
  @has_begun and problem == :unknown_format and (@follows_blank or line.ends_with(":"))
}

fn is_passed_over(line: Str) -> Bool {
  // Such a line isn't reported, so nothing else may be taken for one.
  claim if result { line.is_blank() or printing.is_total_or_banner(line) }

  line.is_blank() or is_summary(line)
}

// Recognizes the totals and the banners that are printed around the entries.
fn is_summary(line: Str) -> Bool {
  claim if result { printing.is_total_or_banner(line) }

  var cursor = Cursor(line)
  first = cursor.word()
  second = cursor.word()
  spec end = line.size - cursor.rest().size
  prove if first.equals_no_case_ascii("total")
      and cursor.rest().is_blank()
      and read_size(second) is not none {
    printing.is_total(line, end)
  }

  prove if starts_with_digit(first) and second is "File(s)" | "Dir(s)" {
    printing.is_total(line, end)
  }

  if first.equals_no_case_ascii("total") and cursor.rest().is_blank() {
    return read_size(second) is not none
  }

  // The rest come from dir, which indents them.
  line.starts_with(" Volume in drive ")
    or line.starts_with(" Volume Serial Number is ")
    or (line.starts_with(" ") and line.trim() == "Total Files Listed:")
    or (line.starts_with(" ") and starts_with_digit(first) and second is "File(s)" | "Dir(s)")
}

// Recognizes what a program prints on standard error, as in "ls: cannot access 'a'".
fn is_message(line: Str) -> Bool { line.cut(' ').0.ends_with(":") and not line.ends_with(":") }

const opening_quotes = ascii_set(`$'"`)

type Heading = path(Text) | misquoted

fn read_heading(line: Str, follows_blank: Bool, unquote: Bool) -> Heading? {
  spec printed = line.bytes

  // The path is kept whole, and a line that's marked as a heading is read as one.
  claim if result is some(:path(path)) {
    if not printed.ends_with(":") {
      printed == " Directory of ".bytes + path.bytes
    } else if unquote {
      printing.begins_with_quoted(printed[..printed.size - 1], path.bytes, [])
    } else {
      printed == path.bytes + ":".bytes
    }
  }

  claim if result is some(:misquoted) { unquote and printed.ends_with(":") }

  claim if printed.starts_with(" Directory of ") and not printed.ends_with(":") {
    result is not none
  }

  claim if printed.ends_with(":") and not unix.has_style(line) {
    is_marked = follows_blank or printed.starts_with("./") or printed.starts_with("/")
    if result is none {
      not is_marked
    } else {
      is_marked or (unquote and printed[0] is '$' | '\'' | '"')
    }
  }

  // A damaged Unix entry whose name ends in a colon is reported.
  claim if printed.ends_with(":") and unix.has_style(line) { result is none }

  path = line.strip_suffix(":") else return :path(try line.strip_prefix(" Directory of "))

  // Without a blank line or a slash, this could be the end of a name that has a line break in it.
  start = if unquote { path.trim_start_chars(opening_quotes) } else { path }
  is_set_apart = follows_blank or start.starts_with("./") or start.starts_with("/")
  if not is_set_apart or unix.has_style(line) { return none }
  if not unquote { return :path(path) }
  :path(quoting.unquote(path) else return :misquoted)
}
