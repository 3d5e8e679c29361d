// Reads a line in the style of IIS or of the dir command:
//
//     01-05-27  03:26PM                 2048 notes.txt
//     01/05/2027  03:26 PM    <DIR>          My Pictures

import ./dates { ListingDay, PrintedDate, PrintedTime, PrintedYear, read_time }
import ./entries { Entry, FileSize, Kind, Problem }
import ./links { Named }
import ./printing
import ./sizes
import ./words { Cursor, digits, starts_with_digit }
import ./years { TwoDigits }

// How to read 01/05/2027. A date with dots always has its day first.
pub type DateOrder = month_first | day_first

const date_separators = ascii_set("-/.")

// A tag such as <DIR> is padded to this width, and the name comes next.
const tag_width = 15

// Says whether the line begins with a date, which no Unix entry does, and isn't a heading.
pub fn has_style(line: Str) -> Bool {
  var cursor = Cursor(line)
  first = cursor.word()
  starts_with_digit(first)
    and read_date(first, :month_first) is not none
    and not is_like_heading(line)
}

// A directory may be named "2026-05-01 10:30 1 on 1". Unlike an entry, its heading has no padding.
// The line may still have a CR, which would be part of an entry's name.
fn is_like_heading(line: Str) -> Bool {
  line.trim_suffix("\r").ends_with(":") and not line.contains("  ")
}

pub fn parse_line(line: Str, listed: ListingDay, order: DateOrder) -> Entry {
  claim if succeeds { result.keeps_end_of(line) }
  claim if succeeds {
    result.style == :windows and result.has_target_only_as_link()
  }

  claim if succeeds {
    result.modified.is_consistent() and listed.explains_year(result.modified)
  }

  claim if succeeds {
    printing.shows_windows_entry(result.columns(line), result, order == :day_first)
  }

  var cursor = Cursor(line)
  var date = read_date(cursor.word(), order) else fail Problem.no_date
  date.time = read_clock(edit cursor)
  modified = date.resolve(listed) else fail Problem.impossible_date
  (kind, size) = read_tag_or_size(edit cursor)
  text = cursor.rest()
  named = if kind == :link { links.split_at_bracket(text) } else { Named { name: text } }
  if named.name.is_empty() { fail Problem.no_name }
  Entry { name: named.name, kind, size, modified, link_target: named.target, style: :windows }
}

fn read_date(word: Str, order: DateOrder) -> PrintedDate? {
  claim if result is some(date) {
    printing.shows_windows_day(word.bytes, date.year, date.month, date.day, order == :day_first)
      and word.size > 0
  }

  (first, after_first) = word.cut_in(date_separators)
  (second, after_second) = (try after_first).cut_in(date_separators)
  third = try after_second
  proof first_field(word.bytes, first.size)
  proof first_field(word.bytes[first.size + 1..], second.size)
  proof first_field(third.bytes, third.size)
  prove if third.parse_digits(10) is not none {
    printing.fields_of(word.bytes) == [first.bytes, second.bytes, third.bytes]
  }

  if digits(first, 4, 4) is some(year) {
    return PrintedDate {
      year: :full(year),
      month: try digits(second, 2, 2),
      day: try digits(third, 2, 2),
    }
  }

  (month, day) = if order == :day_first or word.has('.') {
    (second, first)
  } else {
    (first, second)
  }

  PrintedDate {
    year: try read_year(third),
    month: try digits(month, 1, 2),
    day: try digits(day, 1, 2),
  }
}

fn read_year(word: Str) -> PrintedYear? {
  if digits(word, 4, 4) is some(year) {
    :full(year)
  } else {
    :two_digits(try TwoDigits.of(try digits(word, 2, 2)))
  }
}

// Reads 15:26, 03:26PM or 03:26 PM.
fn read_clock(edit cursor: Cursor) -> PrintedTime {
  claim if succeeds {
    cursor.follows(old cursor)
      and printing.shows_windows_time(cursor.since(old cursor), result)
      and result.is_well_formed()
  }

  word = cursor.word()
  var ahead = copy cursor
  (clock, half) = if is_half_of_day(ahead.word()) {
    (word, cursor.word())
  } else if is_half_of_day(word.last_bytes(2)) {
    (word.first_bytes(word.size - 2), word.last_bytes(2))
  } else {
    return read_time(word) else fail Problem.no_date
  }

  var printed = read_time(clock) else fail Problem.no_date
  if printed.hour > 12 { fail Problem.impossible_date }
  printed.hour = printed.hour % 12 + if half.equals_no_case_ascii("PM") { 12 } else { 0 }
  printed
}

fn is_half_of_day(word: Str) -> Bool { word.bytes is ['A' | 'a' | 'P' | 'p', 'M' | 'm'] }

// Leaves the cursor at the start of the name.
fn read_tag_or_size(edit cursor: Cursor) -> (Kind, FileSize?) {
  claim if succeeds {
    cursor.follows(old cursor)
      and cursor.since(old cursor) is [word]
      and printing.shows_tag_or_size(word, result.0, result.1)
  }

  word = cursor.word()
  if tagged_kind(word) is some(kind) {
    cursor.skip_padding(tag_width - word.size)
    return (kind, none)
  }

  cursor.skip_padding(1)
  (:file, :exact(sizes.read_exact(word) else fail Problem.bad_size))
}

fn tagged_kind(word: Str) -> Kind? {
  match word {
    "<DIR>" => :directory
    "<SYMLINK>" | "<SYMLINKD>" | "<JUNCTION>" => :link
    else => none
  }
}

proof fn first_field(word: [u8], end: Int) {
  require 0 <= end <= word.size
  claim if every at in 0..end { word[at] is not '-' | '/' | '.' } {
    if end == word.size {
      printing.fields_of(word) == [word]
    } else if word[end] is '-' | '/' | '.' {
      printing.fields_of(word) == [word[..end]] + printing.fields_of(word[end + 1..])
    } else {
      true
    }
  }
}
