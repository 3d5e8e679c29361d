// Parses the long file listings that servers and tools print.

pub module

// A listing comes from outside, so no index or sum may depend on its being well formed.
must only panic explicitly

import time { Date }
import ./changes
import ./dates { ListingDay }
import ./entries
import ./listings
import ./styles { Options }
import ./trees
import ./windows

// What the parsers take and return.
pub type Listing = listings.Listing
pub type Section = listings.Section
pub type BadLine = listings.BadLine
pub type Entry = entries.Entry
pub type Kind = entries.Kind
pub type FileSize = entries.FileSize
pub type SizeRange = entries.SizeRange
pub type Modified = entries.Modified
pub type Precision = entries.Precision
pub type YearSource = entries.YearSource
pub type Style = entries.Style
pub type Problem = entries.Problem
pub type DateOrder = windows.DateOrder

// Trees, and what differs between two of them.
pub type Tree = trees.Tree
pub type Node = trees.Node
pub type TreeError = trees.TreeError
pub type Difference = trees.Difference
pub type Verdict = trees.Verdict
pub type Reason = changes.Reason

// One day covers a server whose time zone is ahead of the caller's.
pub const default_slack_days = 1

// Parses a whole listing, and fails at the first line that can't be read. A date with no year gets
// the latest one that puts it no more than `slack_days` after `listed_on`, the day on which the
// listing was made. `date_order` is for Windows dates such as 01/05/2027. `unquote` takes off the
// quotes that GNU's ls puts on names when it writes to a terminal.
pub fn parse(
  text: Str,
  listed_on: Date,
  slack_days: Size = default_slack_days,
  date_order: DateOrder = :month_first,
  unquote: Bool = false,
) -> Listing fails BadLine {
  spec options = options_of(listed_on, slack_days, date_order, unquote)
  spec bad_lines = listings.bad_lines(listings.roles(text, options))

  claim succeeds == bad_lines.is_empty()
  claim if fails bad { bad_lines.first() == bad }
  claim if succeeds { listings.is_listing_of(result, text, options) }

  (listing, skipped) = listings.read_listing(
    text,
    options_of(listed_on, slack_days, date_order, unquote),
    is_strict: true,
  )

  if skipped.first() is some(bad) { fail bad }
  listing
}

// Like `parse`, but it carries on past the lines that can't be read, and returns those too.
pub fn parse_lossy(
  text: Str,
  listed_on: Date,
  slack_days: Size = default_slack_days,
  date_order: DateOrder = :month_first,
  unquote: Bool = false,
) -> (Listing, List<BadLine>) {
  spec options = options_of(listed_on, slack_days, date_order, unquote)

  claim result.1 == listings.bad_lines(listings.roles(text, options))
  claim listings.is_listing_of(result.0, text, options)

  listings.read_listing(
    text,
    options_of(listed_on, slack_days, date_order, unquote),
    is_strict: false,
  )
}

// Parses one entry, given without its line ending. A total or a heading isn't an entry.
pub fn parse_line(
  line: Str,
  listed_on: Date,
  slack_days: Size = default_slack_days,
  date_order: DateOrder = :month_first,
  unquote: Bool = false,
) -> Entry fails Problem {
  spec options = options_of(listed_on, slack_days, date_order, unquote)

  claim if succeeds { styles.is_true_to(result, line, options) }

  // A line is read alone just as it is in a listing.
  claim if succeeds { styles.read_entry(line, options) == result }
  claim if fails problem { styles.read_entry(line, options) fails problem }

  styles.read_entry(line, options_of(listed_on, slack_days, date_order, unquote))
}

fn options_of(listed_on: Date, slack_days: Size, date_order: DateOrder, unquote: Bool) -> Options {
  // The parsers' claims call this too, so they wouldn't catch a slip in it.
  claim result.listed.date == listed_on and result.listed.slack_days == slack_days
  claim result.date_order == date_order and result.unquote == unquote

  Options { listed: ListingDay { date: listed_on, slack_days }, date_order, unquote }
}
