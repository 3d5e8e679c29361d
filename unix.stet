// Reads a line in the style of ls -l:
//
//     -rw-r--r--  1 ann  staff  2048 Jan  5 12:00 notes.txt
//
// Servers leave out any of the link count, the owner and the group, so counting columns won't do.
// The date is found first. The size is just before it, and the name is all that comes after it.
// tar.stet has the few ways in which tar's lines differ.

import ./dates { ListingDay, PrintedDate }
import ./entries { Entry, FileSize, Kind, Problem }
import ./links { Named }
import ./modes { Mode }
import ./printing
import ./sizes { read_range, read_size }
import ./tar { Source }
import ./words { Cursor, words_of, starts_with_digit }

// `details` has the words between the mode and the size.
data Columns { details: List<Str>, size: Str, date: PrintedDate, name: Str, source: Source }

data Details { link_count: Int?, owner: Text?, group: Text? }

// Says whether the line begins as an entry does, even if the rest of it can't be read.
pub fn has_style(line: Str) -> Bool {
  var cursor = Cursor(line)
  find_mode(edit cursor) is not none
}

pub fn parse_line(line: Str, listed: ListingDay, unquote: Bool) -> Entry {
  claim if succeeds and not unquote { result.keeps_end_of(line) }
  claim if succeeds and not unquote { printing.shows_link_mark(result.columns(line), result.kind) }
  claim if succeeds {
    result.style == :unix and (unquote or result.has_target_only_as_link())
  }

  claim if succeeds {
    result.modified.is_consistent() and listed.explains_year(result.modified)
  }

  claim if succeeds and not unquote { printing.shows_unix_entry(result.columns(line), result) }
  claim if succeeds and unquote {
    any start in 0..=line.size { printing.shows_quoted_entry(line.bytes, start, result) }
  }

  var cursor = Cursor(line)
  mode = find_mode(edit cursor) else fail Problem.unknown_format
  count = find_link_count(cursor, mode)
  columns = find_columns(cursor, mode, count) else fail Problem.no_date
  details = read_details(columns.details, count) else fail Problem.no_date
  modified = columns.date.resolve(listed) else fail Problem.impossible_date
  size = size_of(mode.kind, columns.size)
  named = if unquote {
    links.split_quoted(columns.name, is_link: mode.kind == :link)
  } else if mode.kind == :link {
    links.split_at_arrow(
      columns.name,
      if size is some(:exact(bytes)) { Size.of(bytes) } else { none },
    )
  } else {
    Named { name: columns.name }
  }

  if named.name.is_empty() { fail Problem.no_name }
  columns.source.check_name(named.name, unquote)
  Entry {
    name: named.name,
    kind: mode.kind,
    size,
    modified,
    link_target: named.target,
    style: :unix,
    permissions: mode.permissions,
    link_count: details.link_count,
    owner: details.owner,
    group: details.group,
    size_range: if size is some(:rounded(_)) { read_range(columns.size) } else { none },
  }
}

// An inode number and a block count may come first, as in ls -lis. The first may use all 64 bits.
fn find_mode(edit cursor: Cursor) -> Mode? {
  claim cursor.line == old cursor.line
  claim if result is some(mode) and (old cursor).passed().is_empty() {
    printing.shows_link_mark(cursor.passed(), mode.kind)
  }

  for _ in 0..3 {
    invariant if (old cursor).passed().is_empty() {
      every word in cursor.passed() { printing.is_count(word) }
    }

    word = cursor.word()
    if word.to_u64() is none and read_size(word) is none { return modes.read_mode(word) }
  }

  none
}

// What comes right after the mode. OpenSSH's sftp prints a lone ? in place of the link count.
type LinkCount = absent | unknown | shown

fn find_link_count(after_mode: Cursor, mode: Mode) -> LinkCount {
  if not mode.link_count.is_empty() { return :shown }
  var cursor = after_mode
  word = cursor.word()
  if word == "?" { return :unknown }
  if word.parse_digits(10) is none { :absent } else { :shown }
}

// Anchors on the first date in the line, since any later one is part of the name.
fn find_columns(after_mode: Cursor, mode: Mode, count: LinkCount) -> Columns? {
  claim if result is some(columns) { after_mode.line.bytes.ends_with(columns.name.bytes) }
  claim if result is some(columns) { columns.date.is_well_formed() }
  claim if result is some(columns) {
    words = words_of(after_mode.line.bytes[..after_mode.line.size - columns.name.size])
    after_mode.passed().is_prefix_of(words) and any start in 1..words.size {
      words[start - 1] == columns.size.bytes
        and printing.shows_unix_date(words[start..], columns.date)
    }
  }

  var cursor = after_mode, details = List<Str>()
  var source = Source(has_link_count: count != :absent)
  if not mode.link_count.is_empty() { details.push(mode.link_count) }
  loop {
    invariant cursor.follows(after_mode)

    word = cursor.word()
    if word.is_empty() { return none }
    if source.read_date(cursor) is some((date, name)) {
      is_lookalike = details.is_empty()
        and could_be_other_columns(word, cursor, date)
        and source.read_date(name) is not none
      if not is_lookalike {
        spec start = cursor.passed().size
        prove name.passed()[start - 1] == word.bytes and name.passed().size > start
        return Columns { details, size: word, date, name: name.rest(), source }
      }
    }

    source.note(word)

    // The first half of a device's "8, 1" isn't an owner or a group.
    if not (is_device(mode.kind) and word.ends_with(",")) { details.push(word) }
  }
}

// In "1 jan 20 2048 Mar 5 12:00", the first size and date are really a link count, an owner, a
// group and a size. That can't be so of a size such as 2.0K, or of a date such as 2019-03-05.
fn could_be_other_columns(size: Str, date_start: Cursor, date: PrintedDate) -> Bool {
  var cursor = date_start
  is_surely_size = read_size(size) is not none and size.parse_digits(10) is none
  not is_surely_size and date.time is none and cursor.word().size <= "Jan".size
}

fn is_device(kind: Kind) -> Bool { kind is :block_device | :char_device }

// A device has its numbers in this column, and no size.
fn size_of(kind: Kind, word: Str) -> FileSize? {
  if is_device(kind) and starts_with_digit(word) { return none }
  read_size(word) else fail Problem.bad_size
}

// Owners may have spaces and a number, as in "Ann Lee 197121". But two numbers that run on past the
// group are a size and a date that weren't recognized, and the date that was found is in the name.
fn read_details(details: [Str], count: LinkCount) -> Details? {
  first = details.first() else return Details { link_count: none, owner: none, group: none }
  link_count = first.parse_digits(10)
  names = if link_count is not none or count == :unknown { details[1..] } else { details }
  has_late_number = names.size > 2 and names[2..].any(starts_with_digit)
  if has_late_number and names.count(starts_with_digit) > 1 { return none }
  Details {
    link_count,
    owner: names.first(),
    group: if names.size > 1 { names[1..].join(" ") } else { none },
  }
}
