// Draws lines and their endings, and expects a CR in a name just where it belongs to the name.

import dirlisting
import ./helpers { entry, file_line, today }

// Each kind of line that ends in a name or a target.
table LineForm | before: Str                                   | after: Str {
  unix_file    | "-rw-r--r-- 1 ann staff 1 Jan  5 12:00 "      | ""
  unix_link    | "lrwxrwxrwx 1 ann staff 1 Jan  5 12:00 a -> " | ""
  windows_file | "01-05-27  03:26PM                 2048 "     | ""
  windows_link | "01/05/2027  03:26 PM    <JUNCTION>     a ["  | "]"
}

fn LineForm.line(self, name: Str) -> Text { "{@before}{name}{@after}" }

test "no part of a CR LF gets into a name or a target" (first: LineForm, others: List<LineForm>) {
  var lines: List<Text> = [first.line(each("b", "Icon\r"))]
  for index, form in others { lines.push(form.line("c{index}")) }
  has_last_ending = others.is_empty() or each(true, false)
  text = lines.join("\r\n") + if has_last_ending { "\r\n" } else { "" }
  expect dirlisting.parse(text, today).entries() == lines.map(line => entry(line))
}

test "names keep their carriage returns unless most endings are CR LF" (has_cr: List<Bool>) {
  var names: List<Text> = has_cr.map(is_odd => if is_odd { "Icon\r" } else { "a" })
  var text = "total 0\n"
  for name in names { text.add("{file_line(name)}\n") }
  crlf_endings = has_cr.count(is_odd => is_odd)
  lf_endings = 1 + has_cr.size - crlf_endings
  if each<Str?>(none, "b", "Icon\r") is some(unended) {
    names.push(unended)
    text.add(file_line(unended))
  }

  if crlf_endings > lf_endings { names = names.map(name => name.replace("\r", "")) }
  expect dirlisting.parse(text, today).entries().map(found => found.name) == names
}
