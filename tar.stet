// Says what makes a Unix line tar's, and what follows from that:
//
//     -rw-r--r-- ann/staff 2048 2027-01-05 12:00 docs/notes.txt
//
// A line is tar's if it has no link count, and a word between its mode and its size has a slash, as
// owner/group does. Its date then ends with its time, and its path can't begin with a space. In all
// else it's read like any other Unix line.

import ./dates { PrintedDate, read_time }
import ./entries { Problem }
import ./unix_dates
import ./words { Cursor }

// Which program printed a line, as far as the words so far can tell.
pub type Source = tar | other | undecided

pub fn Source.new(has_link_count: Bool) -> Source {
  if has_link_count { :other } else { :undecided }
}

// Takes in a word that's between the mode and the size.
pub inline fn Source.note(edit self, word: Str) {
  if self == :undecided and word.has('/') { self = :tar }
}

// Reads a date if one comes next, and returns it with a cursor at the start of the name.
pub inline fn Source.read_date(self, start: Cursor) -> (PrintedDate, Cursor)? {
  claim if result is some((date, name)) { unix_dates.is_date_between(start, name, date) }

  // tar prints no offset, and may print no path. So its time is never a name, and what comes after
  // its time always is.
  var cursor = start
  if self == :tar
      and unix_dates.read_numeric_day(cursor.word()) is some(day)
      and cursor.gap() == 1
      and read_time(cursor.word()) is some(time) {
    cursor.skip_padding(1)
    return (PrintedDate { ..day, time }, cursor)
  }

  unix_dates.read_date(start)
}

// tar pads each date to the width of the widest so far, so spaces in front may not be the path's.
// Quotes leave no doubt.
pub fn Source.check_name(self, name: Str, unquote: Bool) fails Problem {
  if self == :tar and not unquote and name.starts_with(" ") { fail Problem.padded_path }
}
