// Reads listings that GNU's ls printed on a terminal.

import dirlisting { BadLine, Entry, Problem, Section, Tree }
import ./helpers { directory_line, entry, file_line, link_line, paths, today }

fn unquoted(line: Str) -> Entry { dirlisting.parse_line(line, today, unquote: true) }

test "a name is what its quoting stands for, and nothing else changes" {
  cases: List<(Str, Str)> = [
    ("a", "a"),
    ("  a", "a"),
    (`"it's"`, "it's"),
    (`'it'\''s $5'`, "it's $5"),
    (`'b\s'`, `b\s`),
    (`' lead'`, " lead"),
    (`''$'\303\251'`, "é"),
    (`'x'$'\n''y'`, "x\ny"),
    (`'cr'$'\r'`, "cr\r"),
    (`'a -> b'`, "a -> b"),
  ]

  for (word, name) in cases {
    expect unquoted(file_line(word)) == Entry { ..entry(file_line("a")), name }
    expect entry(file_line(word)).name == word
  }
}

test "a quoted carriage return isn't part of a line's ending" {
  text = "total 0\r\n{file_line(`'cr'$'\r'`)}{each("\r\n", "\r", "")}"
  expect dirlisting.parse(text, today, unquote: true).entries()[0].name == "cr\r"
}

test "only an arrow outside quotes splits a link" {
  cases: List<(Str, Str, Text?)> = [
    (`'a -> b' -> 'c -> d'`, "a -> b", "c -> d"),
    (`'a -> b'`, "a -> b", none),
    (` a -> " -> "`, "a", " -> "),
    ("-> -> ->", "->", "->"),
  ]

  for (text, name, link_target) in cases {
    expect unquoted(link_line(text)) == Entry { ..entry(link_line("a")), name, link_target }
  }
}

test "a line with bad quoting is refused for it" {
  word = each(`'open`, "a b", `''`, `$'\q'`, `$'\000'`, `'bad'$'\377'`, "a ", "a -> b -> c")
  line = each(file_line(word), link_line("{word} -> b"), link_line("a -> {word}"))
  expect unquoted(line) fails :bad_quoting
}

test "an arrow needs a link, and a word on each side" {
  expect unquoted(file_line("a -> b")) fails :bad_quoting
  expect unquoted(link_line(each("a -> ", "a ->", " -> b", "a ->  b"))) fails :bad_quoting
  expect unquoted(file_line(each("", "  "))) fails :no_name
  expect "{Problem.bad_quoting}".contains("quoting")
}

test "a Windows entry isn't unquoted" {
  line = "01/05/2027  03:26 PM    <JUNCTION>     'it's a [C:\\b]"
  expect unquoted(line) == entry(line)
}

test "a tree judges the unquoted name" {
  listing = dirlisting.parse(file_line(`$'..\057x'`), today, unquote: true)
  expect listing.entries()[0].name == "../x"
  expect Tree(listing) fails :unsafe_name(_)
}

test "a listing from a terminal gives the paths that exist" {
  lines: List<Text> = [
    ".:",
    "total 4",
    file_line(" a"),
    directory_line("'old photos'"),
    "",
    "'./old photos':",
    "total 0",
    file_line("f"),
  ]

  text = lines.join("\r\n") + "\r\n"
  listing = dirlisting.parse(text, today, unquote: true)
  expect paths(Tree(listing)) == ["a", "old photos", "old photos/f"]
  expect dirlisting.parse_lossy(text, today, unquote: true) == (listing, [])

  as_printed = dirlisting.parse(text, today).sections
  expect as_printed[0].entries.map(found => found.name) == [" a", "'old photos'"]
  expect as_printed[1].path == "'./old photos'"
}

test "a quoted heading needs no blank line if its path begins with ./ or /" {
  (word, path) = each((`'./a b'`, "./a b"), (`"/it's"`, "/it's"), (`$'./\n:'`, "./\n:"))
  listing = dirlisting.parse(".:\n{word}:", today, unquote: true)
  expect listing.sections.map(section => section.path) == [".", path]
  expect dirlisting.parse(".:\n'a b':", today, unquote: true) fails BadLine {
    problem: :unknown_format,
    ..,
  }
}

test "the files under a heading with bad quoting have an unknown directory" {
  heading = each(`'./open:`, "./a b:", `'./bad'$'\377':`, `./a\b:`)
  before = each("", ".:\n", ".:\n\n")
  text = "{before}{heading}\n{file_line("f")}"
  bad = BadLine { number: before.count("\n") + 1, line: heading, problem: :bad_quoting }
  expect dirlisting.parse(text, today, unquote: true) fails bad

  (listing, skipped) = dirlisting.parse_lossy(text, today, unquote: true)
  expect skipped == [bad]
  expect listing.sections.last()
    == Section { path: none, entries: [entry(file_line("f"))], is_directory_unknown: true }
}

test "a heading can't be empty or padded" {
  expect dirlisting.parse(each(":", "'':", " a:", "a :"), today, unquote: true) fails BadLine {
    problem: :bad_quoting,
    ..,
  }
}

test "an entry with bad quoting isn't taken for a lost heading" {
  text = ".:\n\n{file_line("'a:")}\n{file_line("f")}"
  (listing, skipped) = dirlisting.parse_lossy(text, today, unquote: true)
  expect skipped.map(bad => bad.problem) == [:bad_quoting] and paths(Tree(listing)) == ["f"]
}

test "dir's headings aren't unquoted" {
  listing = dirlisting.parse(` Directory of C:\Ann's Work`, today, unquote: true)
  expect listing.sections[0].path == `C:\Ann's Work`
}

test "a tree judges the unquoted heading" {
  text = ".:\n\n{each(`'..'`, `$'.\057\056\056'`, `./a/'.'"."/x`)}:\n{file_line("f")}"
  expect Tree(dirlisting.parse(text, today, unquote: true)) fails :unsafe_name(_)
}

// Parts of a name that mean something to the shell, to a listing or to a path.
table Part    | text: Str {
  letter      | "n"
  accent      | "é"
  space       | " "
  arrow       | " -> "
  apostrophe  | "'"
  quote       | `"`
  dollar      | "$"
  backslash   | `\`
  line_feed   | "\n"
  return_mark | "\r"
  colon       | ":"
  date        | "Jan 5 2020 "
  dots        | ".."
  slash       | "/"
}

type Quotes = bare | single | double | dollar
type Word = List<(Part, Quotes)> where 1 <= it.size <= 6

fn meaning(word: Word) -> Text { word.map(((part, _)) => part.text).join("") }

fn quoted(word: Word) -> Text { word.map(((part, quotes)) => part.quoted(quotes)).join("") }

// Falls back on octal where the quotes that were drawn can't hold the part.
fn Part.quoted(self, quotes: Quotes) -> Text {
  match (self, quotes) {
    (:apostrophe, :bare) => `\'`
    (:letter | :accent | :colon | :dots | :slash, :bare) => @text
    (_, :single) if self is not :apostrophe | :line_feed => "'{@text}'"
    (_, :double) if self is not :quote | :line_feed => "\"{@text}\""
    else => "$'{@text.bytes.map(byte => "\\{Int(byte).to_radix(8, 3)}").join("")}'"
  }
}

test "names, targets and headings read back, however they're quoted" (
  heading: Word,
  name: Word,
  target: Word,
) {
  padded = each("", " ") + quoted(name)
  lines: List<Text> = [
    "{quoted(heading)}:",
    file_line(padded),
    link_line("{padded} -> {quoted(target)}"),
    "",
  ]
  entries: List<Entry> = [
    Entry { ..entry(file_line("a")), name: meaning(name) },
    Entry { ..entry(link_line("a")), name: meaning(name), link_target: meaning(target) },
  ]

  expect dirlisting.parse(lines.join(each("\n", "\r\n")), today, unquote: true).sections
    == [Section { path: meaning(heading), entries }]
}

test "no path leads out of the root, however it's quoted" (heading: Word, name: Word) {
  text = ".:\n\n{each("", "./")}{quoted(heading)}:\n{file_line(quoted(name))}"
  listing = dirlisting.parse(text, today, unquote: true)
  tree = Tree(listing) catch _ { return }
  expect tree.root_path == "."
  expect paths(tree).all(path => path.split('/').all(step => step is not "" | "." | ".."))
}

test "a lost heading with no entries after it leaves no section" {
  (listing, _) = dirlisting.parse_lossy("'open:\ntotal 0", today, unquote: true)
  expect listing.sections == [Section { path: none, has_bad_lines: true }]
}
