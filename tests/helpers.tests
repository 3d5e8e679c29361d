// What the tests share: a listing day, lines in each style, and ways to build and read trees.

import dirlisting { Difference, Entry, Tree, Verdict }
import time { Date }

pub const today = Date { year: 2027, month: 1, day: 8 }

pub fn entry(line: Str) -> Entry { dirlisting.parse_line(line, today) }

pub fn on(text: Str) -> Date { Date.parse(text) else panic("not a date") }

pub fn file_line(name: Str) -> Text { "-rw-r--r-- 1 ann staff 5 Jan  5 12:00 {name}" }
pub fn directory_line(name: Str) -> Text { "drwxr-xr-x 2 ann staff 0 Jan  5 12:00 {name}" }
pub fn link_line(text: Str) -> Text { "lrwxrwxrwx 1 ann staff 1 Jan  5 12:00 {text}" }

pub fn tar_file(path: Str) -> Text { "-rw-r--r-- ann/staff 5 2027-01-05 12:00 {path}" }
pub fn tar_directory(path: Str) -> Text { "drwxr-xr-x ann/staff 0 2027-01-05 12:00 {path}" }

pub fn rsync_file(path: Str) -> Text { "-rw-r--r-- 5 2027/01/05 12:00:00 {path}" }
pub fn rsync_directory(path: Str) -> Text { "drwxr-xr-x 0 2027/01/05 12:00:00 {path}" }
pub fn rsync_link(path: Str) -> Text { "lrwxrwxrwx 1 2027/01/05 12:00:00 {path} -> x" }

pub fn windows_directory(name: Str) -> Text { "01/05/2027  03:26 PM    <DIR>          {name}" }

// Fails at a bad line.
pub fn strict_tree(lines: [Text], through_links: Bool = false) -> Tree {
  Tree(dirlisting.parse(lines.join("\n") + "\n", today), through_links)
}

// Carries on past bad lines, and drops the sections of unknown directory.
pub fn known_tree(
  lines: [Text],
  unquote: Bool = false,
  through_links: Bool = false,
  names_are_paths: Bool = false,
  root_path: Str? = none,
) -> Tree {
  var listing = dirlisting.parse_lossy(lines.join("\n"), today, unquote: unquote).0
  listing.sections.retain(section => not section.is_directory_unknown)
  Tree(listing, through_links, names_are_paths, root_path)
}

pub fn paths(tree: Tree) -> List<Text> {
  var found = List<Text>()
  tree.walk((path, _) => found.push(path))
  found
}

pub fn differences(old_tree: Tree, new_tree: Tree, shift_minutes: Int = 0) -> List<Difference> {
  var found = List<Difference>()
  old_tree.compare(new_tree, difference => found.push(difference), shift_minutes)
  found
}

pub fn verdicts(was: Tree, now: Tree, shift_minutes: Int = 0) -> List<(Text, Verdict)> {
  differences(was, now, shift_minutes).map(difference => (difference.path, difference.verdict))
}
