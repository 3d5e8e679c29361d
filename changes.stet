// Finds the reasons why no one file fits two entries.

part fitting

import ./entries { Entry, Kind, Modified, Precision, SizeRange }

// A path's reasons come in this order.
pub type Reason = kind | size | newer | older | target | permissions

// An entry is none for what only a heading or another path mentions. `shift_minutes` is how far the
// new listing's clock is ahead of the old one's.
pub fn reasons(old_entry: Entry?, new_entry: Entry?, shift_minutes: Int) -> List<Reason> {
  claim are_reasons(result, old_entry, new_entry, shift_minutes)

  was = old_entry else return if may_hold_files(new_entry) { [] } else { [:kind] }
  now = new_entry else return if may_hold_files(old_entry) { [] } else { [:kind] }
  if was.kind != now.kind { return [:kind] }

  var found = List<Reason>()
  if was.kind == :file {
    if sizes_differ(was, now) { found.push(:size) }
    if time_change(was.modified, now.modified, shift_minutes) is some(reason) { found.push(reason) }
  }

  if was.link_target is some(target) and now.link_target is some(other) and target != other {
    found.push(:target)
  }

  if was.permissions is some(bits) and now.permissions is some(other) and bits != other {
    found.push(:permissions)
  }

  found
}

// Says whether this is a directory or a link, as anything with no entry is.
pub fn may_hold_files(entry: Entry?) -> Bool { entry?.kind is none | some(:directory | :link) }

fn sizes_differ(was: Entry, now: Entry) -> Bool {
  claim result == not any bytes: Int { fits_size(was, bytes) and fits_size(now, bytes) }

  old_range = fitting_sizes(was)
  new_range = fitting_sizes(now)

  // If any size fits both, this one does.
  spec least = max(old_range.least, new_range.least)
  prove fits_size(was, least) == (least <= old_range.most)
  old_range.most < new_range.least or new_range.most < old_range.least
}

fn fitting_sizes(entry: Entry) -> SizeRange {
  size = entry.size else return SizeRange { least: Int.min_value(), most: Int.max_value() }
  if size is :rounded(_) and entry.size_range is some(range) { return range }
  SizeRange { least: size.bytes(), most: size.bytes() }
}

// Times are counted in nanoseconds, in an i128 so that no year or shift can overflow.
const second = 1_000_000_000
const minute = 60 * second
const day = 24 * 60 * minute

fn time_change(was: Modified, now: Modified, shift_minutes: Int) -> Reason? {
  spec spans = spans_of(was, now, shift_minutes)

  claim result
    == if spans.1.first > spans.0.last {
      some(Reason.newer)
    } else if spans.1.last < spans.0.first {
      some(Reason.older)
    } else {
      none
    }

  minutes_ahead = match (was.utc_offset, now.utc_offset) {
    (some(old_offset), some(new_offset)) => new_offset - old_offset
    else => shift_minutes
  }

  gap = start_of(now) - i128(minutes_ahead) * minute - start_of(was)
  if gap >= length_of(was.precision) { return :newer }
  if -gap >= length_of(now.precision) { return :older }
  none
}

fn start_of(modified: Modified) -> i128 {
  midnight = i128(modified.date.day_number()) * day
  clock = modified.time else return midnight
  midnight + (clock.hour * 60 + clock.minute) * minute + clock.second * second + modified.nanosecond
}

table length_of(precision: Precision) -> Int {
  :day       => day
  :minute    => minute
  :second    => second
  :subsecond => 1
}
