import dirlisting { Entry, Tree }
import time { Date }

pub const today = Date { year: 2027, month: 1, day: 8 }

pub fn entry(line: Str) -> Entry { dirlisting.parse_line(line, today) }

pub fn on(text: Str) -> Date { Date.parse(text) else panic("not a date") }

pub fn file_line(name: Str) -> Text { "-rw-r--r-- 1 ann staff 5 Jan  5 12:00 {name}" }
pub fn directory_line(name: Str) -> Text { "drwxr-xr-x 2 ann staff 0 Jan  5 12:00 {name}" }

pub fn paths(tree: Tree) -> List<Text> {
  var found = List<Text>()
  tree.walk((path, _) => found.push(path))
  found
}
