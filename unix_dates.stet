// Recognizes the date column of a Unix listing.

import time { Offset }
import ./dates { PrintedDate, read_time }
import ./printing
import ./words { Cursor, digits }

// Reads a date if one comes next, and returns it with a cursor at the start of the name.
pub fn read_date(start: Cursor) -> (PrintedDate, Cursor)? {
  claim if result is some((date, name)) { is_date_between(start, name, date) }

  var cursor = start
  first = cursor.word()
  date = if month_number(first) is some(month) {
    day = try digits(cursor.word(), 1, 2)
    try read_year_or_time(edit cursor, month, day)
  } else if digits(first, 1, 2) is some(day) {
    month = try month_number(cursor.word())
    try read_year_or_time(edit cursor, month, day)
  } else {
    try read_numeric_date(edit cursor, first)
  }

  cursor.skip_padding(1)
  (date, cursor)
}

pub spec fn is_date_between(start: Cursor, name: Cursor, date: PrintedDate) -> Bool {
  name.follows(start)
    and printing.shows_unix_date(name.since(start), date)
    and date.is_well_formed()
}

fn month_number(word: Str) -> Int? {
  claim if result is some(month) { printing.shows_month(word.bytes, month) and word.size > 0 }

  if word.size != 3 { return none }
  at = try time.month_names.find_where(name => word.equals_no_case_ascii(name.first_bytes(3)))
  prove printing.shows_month(word.bytes, at + 1) by { cases at }
  at + 1
}

// Reads what follows "Jan 5" or "5 Jan".
fn read_year_or_time(edit cursor: Cursor, month: Int, day: Int) -> PrintedDate? {
  claim if result is some(date) {
    cursor.follows(old cursor)
      and printing.shows_year_or_time(cursor.since(old cursor), date)
      and date.month == month
      and date.day == day
      and date.is_well_formed()
  }

  gap = cursor.gap()
  word = cursor.word()
  if digits(word, 4, 4) is some(year) {
    // A year fills five columns, as a time does. If its padding wasn't before it, it's after it.
    if gap == 1 { cursor.skip_padding(1) }
    return PrintedDate { year: :full(year), month, day }
  }

  var date = PrintedDate { year: :omitted, month, day, time: try read_time(word) }

  // BSD's ls -T puts the year after the seconds. After minutes alone, a number starts the name.
  if date.time?.second is not none
      and read_optional(edit cursor, next => digits(next, 4, 4)) is some(year) {
    date.year = :full(year)
  }

  date
}

// Reads YYYY-MM-DD or rsync's YYYY/MM/DD, with or without a time, or MM-DD with one.
fn read_numeric_date(edit cursor: Cursor, word: Str) -> PrintedDate? {
  claim if result is some(date) {
    cursor.follows(old cursor)
      and printing.shows_numeric_date([word.bytes] + cursor.since(old cursor), date)
      and word.size > 0
      and date.is_well_formed()
  }

  var date = try read_numeric_day(word)
  if date.year is :omitted {
    date.time = try read_time(cursor.word())
    return date
  }

  // GNU's iso style pads a date that has no time.
  if cursor.gap() > 1 {
    cursor.skip_padding(1)
    return date
  }

  var printed = read_optional(edit cursor, read_time) else return date

  // GNU prints an offset after a fraction, and BusyBox after whole seconds. rsync's seconds have
  // none, and its dates have slashes.
  if printed.nanosecond is not none or (printed.second is not none and word.has('-')) {
    printed.utc_offset = read_optional(edit cursor, read_offset)
  }

  date.time = printed
  date
}

const date_separators = ascii_set("-/")

// Reads the word that begins a numeric date.
pub fn read_numeric_day(word: Str) -> PrintedDate? {
  (first, after_first) = word.cut_in(date_separators)
  (second, after_second) = (try after_first).cut_in(date_separators)
  third = after_second else return PrintedDate {
    year: :omitted,
    month: try digits(first, 2, 2),
    day: try digits(second, 2, 2),
  }

  PrintedDate {
    year: :full(try digits(first, 4, 4)),
    month: try digits(second, 2, 2),
    day: try digits(third, 2, 2),
  }
}

// Reads +HHMM or -HHMM.
fn read_offset(word: Str) -> Offset? {
  claim if result is some(offset) { printing.shows_offset(word.bytes, offset) and word.size > 0 }

  unsigned = try (word.strip_prefix("+") else word.strip_prefix("-"))
  number = try digits(unsigned, 4, 4)
  if number % 100 >= 60 { return none }
  minutes = number / 100 * 60 + number % 100
  Offset.of(if word.starts_with("-") { -minutes } else { minutes })
}

// Reads a part that only some styles have. The line's last word is left to be the name.
fn read_optional<T: Plain>(edit cursor: Cursor, parse: fn(Str) -> T?) -> T? {
  var ahead = cursor
  if ahead.gap() != 1 { return none }
  value = try parse(ahead.word())
  if ahead.rest().size <= 1 { return none }
  cursor = ahead
  value
}
