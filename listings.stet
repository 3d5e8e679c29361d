// Splits a whole listing into lines, and groups its entries under their headings.

part accounts, lines

import ./entries { Entry, Problem }
import ./printing
import ./quoting
import ./sizes { read_size }
import ./styles { Options, read_entry }
import ./unix
import ./words { Cursor, starts_with_digit }

// There's always at least one section. Each but the first has a heading or an unknown directory.
pub data Listing { sections: List<Section> }

// The entries of one directory, in the order they were listed. `path` is its heading's path. With
// none, it's the top directory, unless `is_directory_unknown`. Then its entries follow a bad line
// that may have been their heading.
pub data Section {
  path: Text?,
  entries: List<Entry> = [],
  is_directory_unknown: Bool = false,
  has_bad_lines: Bool = false,  // whether a reported line counts against it
} where path is none or not is_directory_unknown

fn Section.is_worth_keeping(self) -> Bool { @path is not none or not @entries.is_empty() }

// Returns the entries of every section. Use `sections` to tell which directory each is in.
pub fn Listing.entries(self) -> List<Entry> {
  claim result == entries_among(outline(@sections)) by { entries_of_outline(@sections) }

  @sections.flat_map(section => section.entries)
}

// Lines are numbered from 1.
pub data BadLine { number: Int, line: Text, problem: Problem }

BadLine is Shown {
  fn text(self) -> LogLine { "line {@number} of the listing can't be read: {@problem}" }
}

// Returns the listing and its bad lines. With `is_strict`, it gives up at the first of those.
pub fn read_listing(text: Str, options: Options, is_strict: Bool) -> (Listing, List<BadLine>) {
  spec all = roles(text, options)

  claim result.1 == if is_strict { bad_lines(all).first_items(1) } else { bad_lines(all) }
  claim if not is_strict or result.1.is_empty() { is_listing_of(result.0, text, options) } by {
    entries_are_kept(all)
  }

  var sections = List<Section>(), current = Section { path: none }, skipped = List<BadLine>()
  var context = Context {}, has_heading = false, has_early_bad_line = false
  lines = split_lines(text)
  for index, line in lines {
    invariant context == context_at(lines, index, options)
    invariant skipped == bad_lines(all[..index])
    invariant every at in 1..sections.size { sections[at].has_start() }
    invariant sections.is_empty() or current.path is not none or current.is_directory_unknown
    invariant are_true_to(entries_in(all[..index]), lines, options)
    invariant not is_strict or skipped.is_empty()
    invariant outline(sections) + current.outline() == items_of(all[..index])
    invariant every section in sections { section.is_worth_keeping() }
    invariant ends_in_lost_heading(all[..index])
      == (current.is_directory_unknown and current.entries.is_empty())
    invariant has_early_bad_line == reported_after(all[..index])[0]
    invariant has_heading == (reported_after(all[..index]).size > 1)
    invariant marks(sections) + current.mark()
      == (sections.first() else current).top_mark() + reported_after(all[..index])[1..]
    invariant if current.path is not none { has_heading }
    invariant if current.is_directory_unknown and has_heading {
      reported_after(all[..index]).last() == true
    }

    invariant if has_heading { current.path is not none or current.is_directory_unknown }

    proof one_more_role(all, index)

    role = context.sort_line(index + 1, line, options)
    prove role == all[index]
    if role is :bad(bad) | :lost_heading(bad) {
      skipped.push(bad)
      if is_strict { break }

      // In a section of unknown directory, the line that began it has left the mark already.
      if current.path is not none { current.has_bad_lines = true }
      if not has_heading { has_early_bad_line = true }
    }

    match take role {
      :entry(entry) => current.entries.push(entry)
      :heading(path) => {
        begin_section(edit sections, edit current, Section { path })
        has_heading = true
      }
      :lost_heading(_) => {
        unknown = Section { path: none, is_directory_unknown: true }
        begin_section(edit sections, edit current, unknown)
      }
      :passed_over | :bad(_) => {}
    }
  }

  if current.is_worth_keeping() { sections.push(current) }
  if sections.is_empty() { sections.push(Section { path: none }) }
  if has_early_bad_line { mark_first_known(edit sections) }
  (Listing { sections }, skipped)
}

// A mark on a section of unknown directory would be lost when the caller drops that section.
fn mark_first_known(edit sections: List<Section>) {
  spec before = marks(old sections)

  claim marks(sections) == if before.is_empty() { [] } else { [true] + before[1..] }
  claim outline(sections) == outline(old sections)
  claim sections.size == old sections.size
  claim every at, section in sections {
    section.path == (old sections)[at].path
      and section.entries == (old sections)[at].entries
      and section.is_directory_unknown == (old sections)[at].is_directory_unknown
  }

  at = sections.find_where(section => not section.is_directory_unknown) else return
  sections[at].has_bad_lines = true
}

fn begin_section(edit sections: List<Section>, edit current: Section, take next: Section) {
  finished = replace(edit current, next)
  if finished.is_worth_keeping() { sections.push(finished) }
}
