// Splits a whole listing into lines, and groups its entries under their headings.

part accounts, drafts, lines

import ./entries { Entry, Problem }
import ./printing
import ./quoting
import ./sizes { read_size }
import ./styles { Options, read_entry }
import ./unix
import ./words { Cursor, starts_with_digit }

// There's always at least one section. Each but the first has a heading or an unknown directory.
pub data Listing { sections: List<Section> }

// The entries of one directory, in the order they were listed. `path` is its heading's path. With
// none, it's the top directory, unless `is_directory_unknown`. Then its entries follow a bad line
// that may have been their heading.
pub data Section {
  path: Text?,
  entries: List<Entry> = [],
  is_directory_unknown: Bool = false,
  has_bad_lines: Bool = false,  // whether a reported line counts against it
} where path is none or not is_directory_unknown

// Returns the entries of every section. Use `sections` to tell which directory each is in.
pub fn Listing.entries(self) -> List<Entry> {
  claim result == entries_among(outline(@sections)) by { entries_of_outline(@sections) }

  @sections.flat_map(section => section.entries)
}

// Lines are numbered from 1.
pub data BadLine { number: Int, line: Text, problem: Problem }

BadLine is Shown {
  fn text(self) -> LogLine { "line {@number} of the listing can't be read: {@problem}" }
}

// Returns the listing and its bad lines. With `is_strict`, it gives up at the first of those.
pub fn read_listing(text: Str, options: Options, is_strict: Bool) -> (Listing, List<BadLine>) {
  spec all = roles(text, options)

  claim result.1 == if is_strict { bad_lines(all).first_items(1) } else { bad_lines(all) }
  claim if not is_strict or result.1.is_empty() { is_listing_of(result.0, text, options) } by {
    entries_are_kept(all)
  }

  var context = Context {}, draft = Draft {}
  lines = split_lines(text)
  for index, line in lines {
    invariant context == context_at(lines, index, options)
    invariant draft.stands_for(all[..index])
    invariant are_true_to(entries_in(all[..index]), lines, options)
    invariant not is_strict or draft.skipped.is_empty()

    proof one_more_role(all, index)
    role = context.sort_line(index + 1, line, options)
    prove all[..index + 1] == all[..index] + [role]
    draft.add(role)
    if is_strict and not draft.skipped.is_empty() { break }
  }

  draft.finish()
}
