// Separates a link's name from its target.

import ./entries { Problem }

const arrow = " -> "

pub data Named { name: Str, target: Str? = none }

// Splits "name -> target". Either side may have arrows of its own, and then the link's size says
// where to split, since that's the length of its target in bytes.
pub fn split_at_arrow(text: Str, link_size: Int?) -> Named {
  (name, target) = text.cut_text(arrow)
  if text.cut_last_text(arrow).0.size == name.size { return Named { name, target } }

  // A guess would give the name of a file that isn't there.
  split_by_size(text, link_size else fail Problem.ambiguous_link) else fail Problem.ambiguous_link
}

fn split_by_size(text: Str, target_size: Int) -> Named? {
  if not 0 < target_size <= text.size { return none }
  start = text.size - target_size
  before = try text.slice(0, start)
  Named { name: try before.strip_suffix(arrow), target: try text.slice(start, text.size) }
}
