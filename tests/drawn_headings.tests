// Draws a heading that looks like another kind of line, and expects it to begin a section.

import dirlisting { Section }
import ./helpers { entry, file_line, today }

// The words of a directory's name, which might pass for the columns of a Windows entry.
table Word | text: Str {
  date     | "2026-05-01"
  clock    | "10:30"
  half     | "PM"
  number   | "1"
  tag      | "<DIR>"
  plain    | "call"
}

type Words = List<Word> where it.size <= 4

test "a heading made of words begins a section, whatever the words are" (words: Words) {
  start = each("2026-05-01 10:30", "05.01.26 3:26PM", "01-05-2026", "total")
  path = "{start}{words.map(word => " {word.text}").join("")}"
  file = file_line("a")
  text = "{file}\n\n{path}:\n{file}\n".replace("\n", each("\n", "\r\n"))
  expect dirlisting.parse(text, today).sections
    == [Section { path: none, entries: [entry(file)] }, Section { path, entries: [entry(file)] }]
}
