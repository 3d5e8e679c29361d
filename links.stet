// Separates a link's name from its target.

import ./entries { Problem }
import ./printing
import ./quoting

const arrow = " -> "

pub data Named { name: Text, target: Text? = none }

// Splits "name -> target". Either side may have arrows of its own, and then the link's size says
// where to split, since that's the length of its target in bytes.
pub fn split_at_arrow(text: Str, link_size: Size?) -> Named {
  claim if succeeds {
    match result.target {
      some(target) => text.bytes == result.name.bytes + arrow.bytes + target.bytes
      none => text == result.name and not text.contains(arrow)
    }
  }

  (name, target) = text.cut_text(arrow)
  if text.cut_last_text(arrow).0.size == name.size { return Named { name, target } }

  // A guess would give the name of a file that isn't there.
  size = link_size else fail Problem.ambiguous_link
  split_at(text, text.size - size, arrow) else fail Problem.ambiguous_link
}

// Reads a name and any target that are each one word of the shell. ls pads the names that it
// doesn't quote, to line them up with those that it does.
pub fn split_quoted(text: Str, is_link: Bool) -> Named {
  claim if succeeds {
    printing.shows_quoted_name(text.bytes, result.name, result.target)
  }

  claim if succeeds { is_link or result.target is none }

  words = text.bytes.trim_start_chars(" ")
  if words.is_empty() { fail Problem.no_name }
  (name, rest) = quoting.read_word(words) else fail Problem.bad_quoting
  if rest.is_empty() { return Named { name } }
  if not (is_link and rest.starts_with(arrow)) { fail Problem.bad_quoting }
  Named { name, target: quoting.unquote(rest[arrow.size..]) else fail Problem.bad_quoting }
}

// Splits Windows's "name [target]". Either side may have brackets of its own. A name can't have a
// backslash or a colon, so the target has begun by the first of those. If that leaves several
// places to split, the target is taken to be the part whose brackets pair up.
pub fn split_at_bracket(text: Str) -> Named {
  claim if succeeds {
    match result.target {
      some(target) => text.bytes == result.name.bytes + " [".bytes + target.bytes + "]".bytes
      none => text == result.name
    }
  }

  inner = text.strip_suffix("]") else return Named { name: text }
  (head, _) = inner.cut_in(never_in_windows_name)
  (first, after_first) = head.cut_text(" [")
  if after_first is none { return Named { name: text } }
  start = if head.count(" [") == 1 { first.size + 2 } else { after_unclosed_bracket(inner) }
  if start > head.size { fail Problem.ambiguous_link }
  split_at(inner, start, " [") else fail Problem.ambiguous_link
}

const never_in_windows_name = ascii_set("\\:")

// Returns the position after the last [ that nothing closes.
fn after_unclosed_bracket(text: Str) -> Size {
  var depth = 0
  for at, byte in reverse text.bytes {
    if byte == ']' { depth += 1 }
    if byte == '[' {
      if depth == 0 { return at + 1 }
      depth -= 1
    }
  }

  fail Problem.ambiguous_link
}

// Splits where the target starts, if the separator comes just before that.
fn split_at(text: Str, start: Int, separator: Str) -> Named? {
  before = try text.slice(0, start)
  Named { name: try before.strip_suffix(separator), target: try text.slice(start, text.size) }
}
