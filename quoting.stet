// Takes off the quotes that GNU's ls puts on names when it writes to a terminal:
//
//     plain  'two words'  "it's"  'it'\''s $5'  'line'$'\n''feed'
//
// A shell knows more escapes than ls prints. Those are refused, since a guess could name the wrong
// file.

import ./printing { Quotes, shell_word }

// Returns what the text stands for, if it's just one word.
pub fn unquote(text: [u8]) -> Text? {
  claim if result is some(name) { printing.begins_with_quoted(text, name.bytes, []) }

  (word, rest) = try read_word(text)
  if rest.is_empty() { word } else { none }
}

// Returns what the first word stands for, and the text from the space that ends it. Returns none
// if the word's quoting is bad, or no file could have it as a name.
pub fn read_word(text: [u8]) -> (Text, [u8])? {
  claim if result is some((name, rest)) { printing.begins_with_quoted(text, name.bytes, rest) }

  var word = List<u8>(), rest = text
  while not rest.is_empty() and rest[0] != ' ' {
    invariant shell_word(rest, :outside, word) == shell_word(text, :outside, [])
    decreases rest.size

    rest = try read_piece(rest, edit word)
  }

  if word.is_empty() or word.has(0) { return none }
  (try word.into_text(), rest)
}

// Adds what the first piece stands for to the word, and returns the text after that piece.
fn read_piece(text: [u8], edit word: List<u8>) -> [u8]? {
  from text
  claim if result is some(rest) and text[0] != ' ' {
    rest.size < text.size
      and shell_word(rest, :outside, word) == shell_word(text, :outside, old word)
  }

  match text {
    ['$', '\'', ..] => read_escaped(text[2..], edit word)
    ['\'' | '"', ..] => {
      (inside, rest) = text[1..].cut(text[0])
      proof taken_as_they_stand(text[1..], text[0], word, inside.size)
      word.extend(inside)
      rest
    }
    ['\\', '\'', ..] => {
      word.push('\'')
      text[2..]
    }
    ['\\', ..] | [] => none
    [byte, ..] => {
      word.push(byte)
      text[1..]
    }
  }
}

// Reads the rest of a piece that began with $'.
fn read_escaped(text: [u8], edit word: List<u8>) -> [u8]? {
  from text
  claim if result is some(rest) {
    rest.size < text.size
      and shell_word(rest, :outside, word) == shell_word(text, :dollar, old word)
  }

  var rest = text
  loop {
    invariant shell_word(rest, :dollar, word) == shell_word(text, :dollar, old word)
    decreases rest.size

    first = try rest.first()
    if first == '\'' { return rest[1..] }
    (byte, after) = if first == '\\' { try read_escape(rest[1..]) } else { (first, rest[1..]) }
    word.push(byte)
    rest = after
  }
}

// Reads what follows a backslash. The letters are those of the bytes 7 to 13, in order.
fn read_escape(text: [u8]) -> (u8, [u8])? {
  claim if result is some((byte, rest)) {
    printing.escape_in(text) is some((meant, size)) and byte == meant and rest == text[size..]
  }

  if "abtnvfr".bytes.find(try text.first()) is some(at) { return (u8(7 + at), text[1..]) }
  digits = try text.slice(0, 3)
  (try u8.of(try digits.parse_digits(8)), text[3..])
}

proof fn taken_as_they_stand(text: [u8], mark: u8, done: [u8], end: Int) {
  require mark is '\'' | '"' and 0 <= end <= text.size
  require every at in 0..end { text[at] != mark }

  spec quotes = if mark == '"' { Quotes.double } else { Quotes.single }

  decreases end

  claim shell_word(text, quotes, done) == shell_word(text[end..], quotes, done + text[..end])

  if end > 0 { taken_as_they_stand(text, mark, done, end - 1) }
}
