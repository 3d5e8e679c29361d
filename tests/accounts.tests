// Draws the lines of a listing, and expects each to end up where it belongs.

import dirlisting { BadLine, Listing, Problem, Section }
import ./helpers { entry, today }

type Fate = entry | heading | passed_over | bad(Problem)

// Each of these has the same fate wherever it comes.
table Line       | text: Str                                  | fate: Fate {
  file           | "-rw-r--r-- 1 ann staff 1 Jan  5 12:00 a"  | :entry
  like_a_heading | "-rw-r--r-- 1 ann staff 1 Jan  5 12:00 ./a:" | :entry
  like_a_total   | " 1 -rw-r--r-- 1 1 Jan  5 12:00 File(s)"   | :entry
  windows        | "01-05-27  03:26PM       <DIR>          total" | :entry
  heading        | "./a:"                                     | :heading
  blank          | ""                                         | :passed_over
  spaces         | " \t"                                      | :passed_over
  total          | "Total 4.0K"                               | :passed_over
  banner         | "               2 Dir(s)  1,024 bytes free" | :passed_over
  long_total     | "total 8 a"                                | :bad(:unknown_format)
  empty_total    | "total"                                    | :bad(:unknown_format)
  worded_total   | "total recall"                             | :bad(:unknown_format)
  flush_banner   | "2 File(s)  1,024 bytes"                   | :bad(:unknown_format)
  worded_banner  | " my File(s)"                              | :bad(:unknown_format)
  message        | "ls: a: Permission denied"                 | :bad(:unknown_format)
  unreadable     | "-????????? ? ? ? ?            ? a"        | :bad(:unknown_format)
  no_date        | "-rw-r--r-- 1 ann staff 1 Okt  5 12:00 a:" | :bad(:no_date)
  impossible     | "02-30-27  03:26PM  1 a"                   | :bad(:impossible_date)
}

test "every line is an entry, a heading, passed over or reported" (lines: List<Line>) {
  var sections: List<Section> = [Section { path: none }], bad_lines = List<BadLine>()
  var counts_against_first = false
  for index, line in lines {
    match line.fate {
      :entry => sections[sections.size - 1].entries.push(entry(line.text))
      :heading => sections.push(Section { path: "./a" })
      :passed_over => {}
      :bad(problem) => bad_lines.push(BadLine { number: index + 1, line: line.text, problem })
    }

    if line.fate is :bad(_) {
      match sections.find_last_where(section => section.path is not none) {
        some(at) => sections[at].has_bad_lines = true
        none => counts_against_first = true
      }
    }

    if line.fate == :bad(:unknown_format)
        and lines[..index].any(earlier => earlier.fate is :entry | :heading)
        and lines[index - 1].text.is_blank() {
      sections.push(Section { path: none, is_directory_unknown: true })
    }
  }

  sections.retain(section => not section.is_directory_unknown or not section.entries.is_empty())
  if sections.size > 1 and sections[0].entries.is_empty() { sections.remove(0) }
  if counts_against_first { sections[0].has_bad_lines = true }
  text = lines.map(line => line.text).join(each("\n", "\r\n"))
  expect dirlisting.parse_lossy(text, today) == (Listing { sections }, bad_lines)
  if bad_lines.first() is some(bad) {
    expect dirlisting.parse(text, today) fails bad
  } else {
    expect dirlisting.parse(text, today) == Listing { sections }
  }
}
