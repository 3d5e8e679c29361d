// Parses the long file listings that servers and tools print.

pub module

// A listing comes from outside, so no index or sum may depend on its being well formed.
must only panic explicitly

import time { Date }
import ./changes
import ./dates
import ./entries
import ./listings
import ./printing
import ./trees
import ./unix
import ./windows
import ./routes

pub type Route = routes.Route

pub type Layout = trees.Layout

pub type ListingDay = dates.ListingDay

pub type Listing = listings.Listing
pub type Section = listings.Section
pub type BadLine = listings.BadLine
pub type Entry = entries.Entry
pub type Kind = entries.Kind
pub type FileSize = entries.FileSize
pub type SizeRange = entries.SizeRange
pub type Modified = entries.Modified
pub type Precision = entries.Precision
pub type YearSource = entries.YearSource
pub type Style = entries.Style
pub type Problem = entries.Problem
pub type DateOrder = windows.DateOrder
pub type Tree = trees.Tree
pub type Node = trees.Node
pub type TreeError = trees.TreeError
pub type Difference = trees.Difference
pub type Verdict = trees.Verdict
pub type Reason = changes.Reason

// Only claims use these.
pub type Role = listings.Role
pub type Item = listings.Item

// One day covers a server whose time zone is ahead of the caller's.
pub const default_slack_days = 1

// Parses a whole listing, and fails at the first line that can't be read. A date with no year gets
// the latest one that puts it no more than `slack_days` after `listed_on`, the day on which the
// listing was made. `date_order` is for Windows dates such as 01/05/2027. `unquote` takes off the
// quotes that GNU's ls puts on names when it writes to a terminal.
pub fn parse(
  text: Str,
  listed_on: Date,
  slack_days: Size = default_slack_days,
  date_order: DateOrder = :month_first,
  unquote: Bool = false,
) -> Listing fails BadLine {
  spec listed = ListingDay { date: listed_on, slack_days }
  spec roles = listings.roles(
    text,
    line => parse_line(line, listed_on, slack_days, date_order, unquote),
    unquote,
  )

  claim succeeds == listings.bad_lines(roles).is_empty()
  claim if fails bad { listings.bad_lines(roles).first() == bad }
  claim if succeeds { result.holds(roles) }
  claim if succeeds { result.counts_bad_lines(roles) }
  claim if succeeds { result.entries() == listings.entries_in(roles) } by {
    listings.entries_are_kept(roles)
  }

  claim if succeeds {
    are_true_to(result, listings.split_lines(text), listed, date_order, unquote)
  } by {
    parsed_entries_are_true(
      result,
      listings.split_lines(text),
      line => parse_line(line, listed_on, slack_days, date_order, unquote),
      listed,
      date_order,
      unquote,
    )
  }

  (listing, bad_lines) = listings.read_listing(
    text,
    line => parse_line(line, listed_on, slack_days, date_order, unquote),
    unquote,
    is_strict: true,
  )

  if bad_lines.first() is some(bad) { fail bad }
  listing
}

// Like `parse`, but it carries on past the lines that can't be read, and returns those too.
pub fn parse_lossy(
  text: Str,
  listed_on: Date,
  slack_days: Size = default_slack_days,
  date_order: DateOrder = :month_first,
  unquote: Bool = false,
) -> (Listing, List<BadLine>) {
  spec listed = ListingDay { date: listed_on, slack_days }
  spec roles = listings.roles(
    text,
    line => parse_line(line, listed_on, slack_days, date_order, unquote),
    unquote,
  )

  claim result.1 == listings.bad_lines(roles)
  claim result.0.holds(roles)
  claim result.0.counts_bad_lines(roles)
  claim result.0.entries() == listings.entries_in(roles) by { listings.entries_are_kept(roles) }
  claim are_true_to(result.0, listings.split_lines(text), listed, date_order, unquote) by {
    parsed_entries_are_true(
      result.0,
      listings.split_lines(text),
      line => parse_line(line, listed_on, slack_days, date_order, unquote),
      listed,
      date_order,
      unquote,
    )
  }

  listings.read_listing(
    text,
    line => parse_line(line, listed_on, slack_days, date_order, unquote),
    unquote,
    is_strict: false,
  )
}

// Parses one entry, given without its line ending. A total or a heading isn't an entry.
pub fn parse_line(
  line: Str,
  listed_on: Date,
  slack_days: Size = default_slack_days,
  date_order: DateOrder = :month_first,
  unquote: Bool = false,
) -> Entry fails Problem {
  claim if succeeds {
    is_true_to(result, line, ListingDay { date: listed_on, slack_days }, date_order, unquote)
  }

  listed = ListingDay { date: listed_on, slack_days }
  if windows.has_style(line) {
    windows.parse_line(line, listed, date_order)
  } else {
    unix.parse_line(line, listed, unquote)
  }
}

// Says whether an entry has the name, the target, the date and the size that its line shows.
pub spec fn is_true_to(
  entry: Entry,
  line: Str,
  listed: ListingDay,
  date_order: DateOrder,
  unquote: Bool,
) -> Bool {
  opaque
  if not (entry.modified.is_consistent() and listed.explains_year(entry.modified)) { return false }
  if unquote and entry.style == :unix {
    return any start in 0..=line.size { printing.shows_quoted_entry(line.bytes, start, entry) }
  }

  entry.keeps_end_of(line) and entry.has_target_only_as_link() and match entry.style {
    :unix => printing.shows_unix_entry(entry.columns(line), entry)
      and printing.shows_link_mark(entry.columns(line), entry.kind)
    :windows => printing.shows_windows_entry(entry.columns(line), entry, date_order == :day_first)
  }
}

// Says whether each entry of a listing is true to one of these lines.
pub spec fn are_true_to(
  listing: Listing,
  lines: [Str],
  listed: ListingDay,
  date_order: DateOrder,
  unquote: Bool,
) -> Bool {
  every section in listing.sections {
    every entry in section.entries {
      any line in lines { is_true_to(entry, line, listed, date_order, unquote) }
    }
  }
}

proof fn parsed_entries_are_true(
  listing: Listing,
  lines: [Str],
  parse_entry: fn(Str) -> Entry fails Problem,
  listed: ListingDay,
  date_order: DateOrder,
  unquote: Bool,
) {
  require every section in listing.sections { section.comes_from(lines, parse_entry) }
  require every line in lines {
    if parse_entry(line) returns entry { is_true_to(entry, line, listed, date_order, unquote) }
  }

  claim are_true_to(listing, lines, listed, date_order, unquote)
}
