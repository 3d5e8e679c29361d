// Reads listings that GNU's ls printed on a terminal.

import dirlisting { Entry, Problem, Tree }
import ./helpers { entry, file_line, today }

fn unquoted(line: Str) -> Entry { dirlisting.parse_line(line, today, unquote: true) }

fn link_line(text: Str) -> Text { "lrwxrwxrwx 1 ann staff 6 Jan  5 12:00 {text}" }

test "a name is what its quoting stands for, and nothing else changes" {
  cases: List<(Str, Str)> = [
    ("a", "a"),
    ("  a", "a"),
    (`"it's"`, "it's"),
    (`'it'\''s $5'`, "it's $5"),
    (`'b\s'`, `b\s`),
    (`' lead'`, " lead"),
    (`''$'\303\251'`, "é"),
    (`'x'$'\n''y'`, "x\ny"),
    (`'cr'$'\r'`, "cr\r"),
    (`'a -> b'`, "a -> b"),
  ]

  for (word, name) in cases {
    expect unquoted(file_line(word)) == Entry { ..entry(file_line("a")), name }
    expect entry(file_line(word)).name == word
  }
}

test "a quoted carriage return isn't part of a line's ending" {
  text = "total 0\r\n{file_line(`'cr'$'\r'`)}{each("\r\n", "\r", "")}"
  expect dirlisting.parse(text, today, unquote: true).entries()[0].name == "cr\r"
}

test "only an arrow outside quotes splits a link" {
  cases: List<(Str, Str, Text?)> = [
    (`'a -> b' -> 'c -> d'`, "a -> b", "c -> d"),
    (`'a -> b'`, "a -> b", none),
    (` a -> " -> "`, "a", " -> "),
    ("-> -> ->", "->", "->"),
  ]

  for (text, name, link_target) in cases {
    expect unquoted(link_line(text)) == Entry { ..entry(link_line("a")), name, link_target }
  }
}

test "a line with bad quoting is refused for it" {
  word = each(`'open`, "a b", `''`, `$'\q'`, `$'\000'`, `'bad'$'\377'`, "a ", "a -> b -> c")
  line = each(file_line(word), link_line("{word} -> b"), link_line("a -> {word}"))
  expect unquoted(line) fails :bad_quoting
}

test "an arrow needs a link, and a word on each side" {
  expect unquoted(file_line("a -> b")) fails :bad_quoting
  expect unquoted(link_line(each("a -> ", "a ->", " -> b", "a ->  b"))) fails :bad_quoting
  expect unquoted(file_line(each("", "  "))) fails :no_name
  expect "{Problem.bad_quoting}".contains("quoting")
}

test "a Windows entry isn't unquoted" {
  line = "01/05/2027  03:26 PM    <JUNCTION>     'it's a [C:\\b]"
  expect unquoted(line) == entry(line)
}

test "a tree judges the unquoted name" {
  listing = dirlisting.parse(file_line(`$'..\057x'`), today, unquote: true)
  expect listing.entries()[0].name == "../x"
  expect Tree(listing) fails :unsafe_name(_)
}
