// Reads one entry, in whichever style its line has.

import ./dates { ListingDay }
import ./entries { Entry, Problem }
import ./printing
import ./unix
import ./windows { DateOrder }

// What the caller says about a listing, since its lines can't.
pub data Options { listed: ListingDay, date_order: DateOrder, unquote: Bool }

pub fn read_entry(line: Str, options: Options) -> Entry fails Problem {
  claim if succeeds { is_true_to(result, line, options) }

  if windows.has_style(line) {
    windows.parse_line(line, options.listed, options.date_order)
  } else {
    unix.parse_line(line, options.listed, options.unquote)
  }
}

// Says whether an entry has the name, the target, the date and the size that its line shows.
pub spec fn is_true_to(entry: Entry, line: Str, options: Options) -> Bool {
  opaque
  if not (entry.modified.is_consistent() and options.listed.explains_year(entry.modified)) {
    return false
  }

  if options.unquote and entry.style == :unix {
    return any start in 0..=line.size { printing.shows_quoted_entry(line.bytes, start, entry) }
  }

  entry.keeps_end_of(line) and entry.has_target_only_as_link() and match entry.style {
    :unix => printing.shows_unix_entry(entry.columns(line), entry)
      and printing.shows_link_mark(entry.columns(line), entry.kind)
    :windows =>
      printing.shows_windows_entry(entry.columns(line), entry, options.date_order == :day_first)
  }
}
