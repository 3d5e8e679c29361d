// Says, for claims, which files an entry fits. Nothing here calls the code that compares them.

part of changes

pub spec fn fits_kind(entry: Entry?, kind: Kind) -> Bool {
  if entry is some(shown) { kind == shown.kind } else { kind == :directory or kind == :link }
}

spec fn fits_size(entry: Entry, bytes: Int) -> Bool {
  match (entry.size, entry.size_range) {
    (none, _) => true
    (some(:rounded(_)), some(range)) => range.least <= bytes <= range.most
    (some(:exact(shown) | :rounded(shown)), _) => bytes == shown
  }
}

// The first and the last nanosecond that a time stands for.
spec data Span { first: Int, last: Int }

// Sets the time back by `minutes_ahead`.
spec fn span_of(modified: Modified, minutes_ahead: Int) -> Span {
  in_day = if modified.time is some(clock) {
    (clock.hour * 3600 + clock.minute * 60 + clock.second) * 1_000_000_000 + modified.nanosecond
  } else {
    0
  }

  first = (modified.date.day_number() * 86_400 - minutes_ahead * 60) * 1_000_000_000 + in_day
  Span {
    first,
    last: first + match modified.precision {
      :day => 86_399_999_999_999
      :minute => 59_999_999_999
      :second => 999_999_999
      :subsecond => 0
    },
  }
}

// Puts both times on one clock, which is UTC if both show an offset, and else the old listing's.
spec fn spans_of(was: Modified, now: Modified, shift_minutes: Int) -> (Span, Span) {
  if was.utc_offset is some(old_offset) and now.utc_offset is some(new_offset) {
    return (span_of(was, old_offset), span_of(now, new_offset))
  }

  (span_of(was, 0), span_of(now, shift_minutes))
}

pub spec fn applies(
  reason: Reason,
  old_entry: Entry?,
  new_entry: Entry?,
  shift_minutes: Int,
) -> Bool {
  if not any kind: Kind { fits_kind(old_entry, kind) and fits_kind(new_entry, kind) } {
    return reason == :kind
  }

  was = old_entry else return false
  now = new_entry else return false
  (old_span, new_span) = spans_of(was.modified, now.modified, shift_minutes)
  match reason {
    :kind => false
    :size => was.kind == :file
      and not any bytes: Int { fits_size(was, bytes) and fits_size(now, bytes) }
    :newer => was.kind == :file and new_span.first > old_span.last
    :older => was.kind == :file and new_span.last < old_span.first
    :target => was.link_target is not none
      and now.link_target is not none
      and was.link_target != now.link_target
    :permissions => was.permissions is not none
      and now.permissions is not none
      and was.permissions != now.permissions
  }
}

// Says whether these are just the reasons that apply, each once and in order.
pub spec fn are_reasons(
  found: [Reason],
  old_entry: Entry?,
  new_entry: Entry?,
  shift_minutes: Int,
) -> Bool {
  found == [Reason.kind, :size, :newer, :older, :target, :permissions].filter(
    reason => applies(reason, old_entry, new_entry, shift_minutes)
  )
}

pub spec fn opposite(reason: Reason) -> Reason {
  match reason {
    :newer => :older
    :older => :newer
    else => reason
  }
}

// Swapping the entries and negating the shift swaps newer with older, and changes nothing else.
pub proof fn reasons_swap(old_entry: Entry?, new_entry: Entry?, shift_minutes: Int) {
  claim every reason: Reason {
    applies(reason, old_entry, new_entry, shift_minutes)
      == applies(opposite(reason), new_entry, old_entry, -shift_minutes)
  }

  claim not (applies(:newer, old_entry, new_entry, shift_minutes)
    and applies(:older, old_entry, new_entry, shift_minutes))
}

pub proof fn lists_swap(
  found: [Reason],
  swapped: [Reason],
  old_entry: Entry?,
  new_entry: Entry?,
  shift_minutes: Int,
) {
  claim if are_reasons(found, old_entry, new_entry, shift_minutes)
      and are_reasons(swapped, new_entry, old_entry, -shift_minutes) {
    swapped == found.map(opposite)
  }

  reasons_swap(old_entry, new_entry, shift_minutes)
}

// A file that wasn't touched is never called changed.
pub proof fn nothing_differs_from_itself(entry: Entry?) {
  claim reasons(entry, entry, 0).is_empty()
}
