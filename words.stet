// Steps through the space-separated words of a line. To look ahead, read from a copy.

pub type Cursor { pub readonly line: Str, at: Size } where line.is_boundary(at)

pub fn Cursor.new(line: Str) -> Cursor { Cursor { line, at: 0 } }

// Returns all that hasn't been read yet.
pub fn Cursor.rest(self) -> Str {
  claim @line.bytes.ends_with(result.bytes)

  @line[@at..]
}

// Returns the number of spaces before the next word.
pub fn Cursor.gap(self) -> Size { @line.bytes.skip(@at, " ") - @at }

// Reads the next word, and stops right after it. The word is empty at the end of the line.
pub fn Cursor.word(edit self) -> Str {
  claim @line == old @line

  start = @at + @gap()
  (word, _) = @line[start..].cut(' ')
  @at = start + word.size
  word
}

// Skips up to `limit` spaces. Any more than that belong to the name.
pub fn Cursor.skip_padding(edit self, limit: Size) { @at += min(@gap(), limit) }

// Reads a number that's written with `fewest` to `most` digits.
pub fn digits(word: Str, fewest: Int, most: Int) -> Int? {
  if fewest <= word.size <= most { word.parse_digits(10) } else { none }
}

pub fn starts_with_digit(word: Str) -> Bool { word.get(0) is some(byte) and byte.is_digit() }
