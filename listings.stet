// Splits a whole listing into lines, and groups its entries under their headings.

part accounts

import ./entries { Entry, Problem }
import ./printing
import ./quoting
import ./sizes { read_size }
import ./styles { Options, read_entry }
import ./unix
import ./words { Cursor, starts_with_digit }

// There's always at least one section. Each but the first has a heading or an unknown directory.
pub data Listing { sections: List<Section> }

// The entries of one directory, in the order they were listed. `path` is its heading's path. With
// none, it's the top directory, unless `is_directory_unknown`. Then its entries follow a bad line
// that may have been their heading.
pub data Section {
  path: Text?,
  entries: List<Entry> = [],
  is_directory_unknown: Bool = false,
  has_bad_lines: Bool = false,  // whether a reported line counts against it
} where path is none or not is_directory_unknown

fn Section.is_worth_keeping(self) -> Bool { @path is not none or not @entries.is_empty() }

// Returns the entries of every section. Use `sections` to tell which directory each is in.
pub fn Listing.entries(self) -> List<Entry> {
  claim result == entries_among(outline(@sections)) by { entries_of_outline(@sections) }

  @sections.flat_map(section => section.entries)
}

// Lines are numbered from 1.
pub data BadLine { number: Int, line: Text, problem: Problem }

BadLine is Shown {
  fn text(self) -> LogLine { "line {@number} of the listing can't be read: {@problem}" }
}

// Returns the listing and its bad lines. With `is_strict`, it gives up at the first of those.
pub fn read_listing(text: Str, options: Options, is_strict: Bool) -> (Listing, List<BadLine>) {
  spec all = roles(text, options)

  claim result.1 == if is_strict { bad_lines(all).first_items(1) } else { bad_lines(all) }
  claim if not is_strict or result.1.is_empty() { is_listing_of(result.0, text, options) } by {
    entries_are_kept(all)
  }

  var sections = List<Section>(), current = Section { path: none }, skipped = List<BadLine>()
  var follows_blank = true, has_heading = false, has_early_bad_line = false
  lines = split_lines(text)
  for index, line in lines {
    invariant follows_blank == is_after_break(lines, index)
    invariant skipped == bad_lines(all[..index])
    invariant every at in 1..sections.size { sections[at].has_start() }
    invariant sections.is_empty() or current.path is not none or current.is_directory_unknown
    invariant are_true_to(entries_in(all[..index]), lines, options)
    invariant not is_strict or skipped.is_empty()
    invariant outline(sections) + current.outline() == items_of(all[..index])
    invariant every section in sections { section.is_worth_keeping() }
    invariant ends_in_lost_heading(all[..index])
      == (current.is_directory_unknown and current.entries.is_empty())
    invariant comes_after_entry_or_heading(lines, index, options)
      == (current.is_worth_keeping() or current.is_directory_unknown)
    invariant has_early_bad_line == reported_after(all[..index])[0]
    invariant has_heading == (reported_after(all[..index]).size > 1)
    invariant marks(sections) + current.mark()
      == (sections.first() else current).top_mark() + reported_after(all[..index])[1..]
    invariant if current.path is not none { has_heading }
    invariant if current.is_directory_unknown and has_heading {
      reported_after(all[..index]).last() == true
    }

    invariant if has_heading { current.path is not none or current.is_directory_unknown }

    proof one_more_role(all, index)

    // An entry may look like another kind of line, so it's tried first.
    current.entries.push(read_entry(line, options)) catch problem {
      if not is_passed_over(line) {
        heading = read_heading(line, follows_blank, options.unquote)
        if heading is some(:path(path)) {
          begin_section(edit sections, edit current, Section { path })
          has_heading = true
        } else {
          is_misquoted = heading is some(:misquoted)
          reason: Problem = if is_misquoted { :bad_quoting } else { problem }
          skipped.push(BadLine { number: index + 1, line, problem: reason })
          if is_strict { break }

          // In a section of unknown directory, the line that began it has left the mark already.
          if current.path is not none { current.has_bad_lines = true }
          if not has_heading { has_early_bad_line = true }

          // Before any entry or heading, a line in no known style is likelier to be a server's
          // greeting.
          has_begun = current.is_worth_keeping() or current.is_directory_unknown
          if is_misquoted or (has_begun and may_be_heading(line, problem, follows_blank)) {
            unknown = Section { path: none, is_directory_unknown: true }
            begin_section(edit sections, edit current, unknown)
          }
        }
      }
    }

    // If a message hid the heading after it, that heading's files would go in the section before.
    follows_blank = line.is_blank() or (follows_blank and is_message(line))
  }

  if current.is_worth_keeping() { sections.push(current) }
  if sections.is_empty() { sections.push(Section { path: none }) }
  if has_early_bad_line { mark_first_known(edit sections) }
  (Listing { sections }, skipped)
}

// A mark on a section of unknown directory would be lost when the caller drops that section.
fn mark_first_known(edit sections: List<Section>) {
  spec before = marks(old sections)

  claim marks(sections) == if before.is_empty() { [] } else { [true] + before[1..] }
  claim outline(sections) == outline(old sections)
  claim sections.size == old sections.size
  claim every at, section in sections {
    section.path == (old sections)[at].path
      and section.entries == (old sections)[at].entries
      and section.is_directory_unknown == (old sections)[at].is_directory_unknown
  }

  at = sections.find_where(section => not section.is_directory_unknown) else return
  sections[at].has_bad_lines = true
}

fn begin_section(edit sections: List<Section>, edit current: Section, take next: Section) {
  finished = replace(edit current, next)
  if finished.is_worth_keeping() { sections.push(finished) }
}

// Says whether a bad line could be all or part of a heading.
fn may_be_heading(line: Str, problem: Problem, follows_blank: Bool) -> Bool {
  problem == :unknown_format and (follows_blank or line.trim_suffix("\r").ends_with(":"))
}

// A name can end in a carriage return, as the "Icon\r" in a Mac's folders does. So a CR only counts
// as part of the line ending if most of the lines that end have one. With no LF to judge by, a
// final CR is taken for what's left of a CR LF.
pub fn split_lines(text: Str) -> List<Str> {
  spec parts = text.trim_prefix("\u{feff}").split('\n').list()

  // No line is lost or moved, and none loses more than a final CR.
  claim result.size == parts.size
  claim every at in 0..parts.size {
    result[at] == parts[at] or result[at].bytes + "\r".bytes == parts[at].bytes
  }

  // Where every ending is CR LF, each line that has one is just what comes before it.
  claim if every at in 0..parts.size - 1 { parts[at].ends_with("\r") } {
    every at in 0..parts.size - 1 { result[at].bytes + "\r".bytes == parts[at].bytes }
  }

  lines = text.trim_prefix("\u{feff}").split('\n').list()
  ended = lines[..lines.size - 1]
  uses_crlf = ended.is_empty()
    or ended.count(line => line.ends_with("\r")) > ended.count(line => not line.is_empty()) / 2
  if uses_crlf { lines.map(line => line.trim_suffix("\r")) } else { lines }
}

fn is_passed_over(line: Str) -> Bool {
  // Such a line isn't reported, so nothing else may be taken for one.
  claim if result {
    line.is_blank() or printing.is_total_or_banner(line.trim_suffix("\r"))
  }

  line.is_blank() or is_summary(line.trim_suffix("\r"))
}

// Recognizes the totals and the banners that are printed around the entries.
fn is_summary(line: Str) -> Bool {
  claim if result { printing.is_total_or_banner(line) }

  var cursor = Cursor(line)
  first = cursor.word()
  second = cursor.word()
  spec end = line.size - cursor.rest().size
  prove if first.equals_no_case_ascii("total")
      and cursor.rest().is_blank()
      and read_size(second) is not none {
    printing.is_total(line, end)
  }

  prove if starts_with_digit(first) and second is "File(s)" | "Dir(s)" {
    printing.is_total(line, end)
  }

  if first.equals_no_case_ascii("total") and cursor.rest().is_blank() {
    return read_size(second) is not none
  }

  // The rest come from dir, which indents them.
  line.starts_with(" Volume in drive ")
    or line.starts_with(" Volume Serial Number is ")
    or (line.starts_with(" ") and line.trim() == "Total Files Listed:")
    or (line.starts_with(" ") and starts_with_digit(first) and second is "File(s)" | "Dir(s)")
}

// Recognizes what a program prints on standard error, as in "ls: cannot access 'a'".
fn is_message(line: Str) -> Bool {
  line.cut(' ').0.ends_with(":") and not line.trim_suffix("\r").ends_with(":")
}

const opening_quotes = ascii_set(`$'"`)

type Heading = path(Text) | misquoted

fn read_heading(line: Str, follows_blank: Bool, unquote: Bool) -> Heading? {
  spec printed = line.trim_suffix("\r").bytes

  // The path is kept whole, and a line that's marked as a heading is read as one.
  claim if result is some(:path(path)) {
    if not printed.ends_with(":") {
      printed == " Directory of ".bytes + path.bytes
    } else if unquote {
      printing.begins_with_quoted(printed[..printed.size - 1], path.bytes, [])
    } else {
      printed == path.bytes + ":".bytes
    }
  }

  claim if result is some(:misquoted) { unquote and printed.ends_with(":") }

  claim if printed.starts_with(" Directory of ") and not printed.ends_with(":") {
    result is not none
  }

  claim if printed.ends_with(":") and not unix.has_style(line.trim_suffix("\r")) {
    is_marked = follows_blank or printed.starts_with("./") or printed.starts_with("/")
    if result is none {
      not is_marked
    } else {
      is_marked or (unquote and printed[0] is '$' | '\'' | '"')
    }
  }

  // A damaged Unix entry whose name ends in a colon is reported.
  claim if printed.ends_with(":") and unix.has_style(line.trim_suffix("\r")) { result is none }

  bare = line.trim_suffix("\r")
  path = bare.strip_suffix(":") else return :path(try bare.strip_prefix(" Directory of "))

  // Without a blank line or a slash, this could be the end of a name that has a line break in it.
  start = if unquote { path.trim_start_chars(opening_quotes) } else { path }
  is_set_apart = follows_blank or start.starts_with("./") or start.starts_with("/")
  if not is_set_apart or unix.has_style(bare) { return none }
  if not unquote { return :path(path) }
  :path(quoting.unquote(path) else return :misquoted)
}
