// Recognizes the date column of a Unix listing.

import time
import ./dates { PrintedDate, read_time }
import ./words { Cursor, digits }

// Reads a date if one comes next, and returns it with a cursor at the start of the name.
pub fn read_date(start: Cursor) -> (PrintedDate, Cursor)? {
  var cursor = start
  month = try month_number(cursor.word())
  day = try digits(cursor.word(), 1, 2)
  date = try read_year_or_time(edit cursor, month, day)
  cursor.skip_padding(1)
  (date, cursor)
}

fn read_year_or_time(edit cursor: Cursor, month: Int, day: Int) -> PrintedDate? {
  gap = cursor.gap()
  word = cursor.word()
  if digits(word, 4, 4) is some(year) {
    // A year fills five columns, as a time does. If its padding wasn't before it, it's after it.
    if gap == 1 { cursor.skip_padding(1) }
    return PrintedDate { year: :full(year), month, day }
  }

  PrintedDate { year: :omitted, month, day, time: try read_time(word) }
}

fn month_number(word: Str) -> Int? {
  if word.size != 3 { return none }
  1 + try time.month_names.find_where(name => word.equals_no_case_ascii(name.first_bytes(3)))
}
