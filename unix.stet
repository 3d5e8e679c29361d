// Reads a line in the style of ls -l:
//
//     -rw-r--r--  1 ann  staff  2048 Jan  5 12:00 notes.txt
//
// Servers leave out any of the link count, the owner and the group, so counting columns won't do.
// The date is found first. The size is just before it, and the name is all that comes after it.

import ./dates { ListingDay, PrintedDate }
import ./entries { Entry, Problem }
import ./links { Named }
import ./modes
import ./unix_dates { read_date }
import ./words { Cursor, starts_with_digit }

// `details` has the words between the mode and the size.
data Columns { details: List<Str>, size: Str, date: PrintedDate, name: Str }

data Details { link_count: Int?, owner: Text?, group: Text? }

pub fn parse_line(line: Str, listed: ListingDay) -> Entry {
  var cursor = Cursor(line)
  mode = modes.read_mode(cursor.word()) else fail Problem.unknown_format
  columns = find_columns(cursor) else fail Problem.no_date
  details = read_details(columns.details) else fail Problem.no_date
  modified = columns.date.resolve(listed) else fail Problem.impossible_date
  size = columns.size.parse_digits(10) else fail Problem.bad_size
  named = if mode.kind == :link {
    links.split_at_arrow(columns.name, size)
  } else {
    Named { name: columns.name }
  }

  if named.name.is_empty() { fail Problem.no_name }

  Entry {
    name: named.name,
    kind: mode.kind,
    size,
    modified,
    link_target: named.target,
    permissions: mode.permissions,
    link_count: details.link_count,
    owner: details.owner,
    group: details.group,
  }
}

// Anchors on the first date in the line, since any later one is part of the name.
fn find_columns(after_mode: Cursor) -> Columns? {
  var cursor = after_mode, details = List<Str>()
  loop {
    word = cursor.word()
    if word.is_empty() { return none }
    if read_date(cursor) is some((date, name)) {
      // In "1 jan 20 2048 Mar 5 12:00", the first date is really an owner, a group and a size.
      is_lookalike = details.is_empty() and date.time is none and read_date(name) is not none
      if not is_lookalike {
        return Columns { details, size: word, date, name: name.rest() }
      }
    }

    details.push(word)
  }
}

// A group may have spaces, as in "domain users", but a number among its later words means that the
// real size and date weren't recognized, and that the date that was found is in the name.
fn read_details(details: [Str]) -> Details? {
  link_count = if details.first() is some(first) { first.parse_digits(10) } else { none }
  names = if link_count is none { details } else { details[1..] }
  if names.size > 2 and names[2..].any(starts_with_digit) { return none }
  Details {
    link_count,
    owner: names.first(),
    group: if names.size > 1 { names[1..].join(" ") } else { none },
  }
}
