// Where files go when they follow a bad line that may have been a heading.

import dirlisting { BadLine, Listing, Tree }
import ./helpers { directory_line, file_line, paths, today }

fn names(listing: Listing) -> List<List<Text>> {
  listing.sections.map(section => section.entries.map(entry => entry.name))
}

fn directories(listing: Listing) -> List<Text> {
  listing.sections.map(section => {
    section.path else if section.is_directory_unknown { "unknown" } else { "top" }
  })
}

// This is ls -lR of a folder with the directories "a" and "b\nc".
fn broken_heading() -> Text {
  top = ".:\n{directory_line("a")}\n{directory_line("b\nc")}"
  "{top}\n\n./a:\n{file_line("1")}\n\n./b\nc:\n{file_line("2")}"
}

test "files under a broken heading don't join the directory before" {
  (listing, skipped) = dirlisting.parse_lossy(broken_heading(), today)
  expect skipped.map(bad => bad.number) == [4, 9, 10]
  expect names(listing) == [["a", "b"], ["1"], ["2"]]
  expect directories(listing) == [".", "./a", "unknown"]
  expect Tree(listing) fails :unknown_directory
  expect dirlisting.parse(broken_heading(), today) fails BadLine { number: 4, .. }
}

test "the sections whose directory is known still give a tree" {
  var listing = dirlisting.parse_lossy(broken_heading(), today).0
  listing.sections.retain(section => not section.is_directory_unknown)
  tree = Tree(listing)
  expect paths(tree) == ["a", "a/1", "b"] and tree.get("b")?.is_listed == false
}

test "a bad line before any entry or heading leaves the top directory known" {
  lines: List<Str> = [
    ` Verzeichnis von C:\x`,
    "",
    "05.01.2027  15:26    <DIR>          a",
    "",
    ` Verzeichnis von C:\x\a`,
    "",
    "05.01.2027  15:26             1.024 f",
  ]

  (listing, skipped) = dirlisting.parse_lossy(lines.join("\n"), today)
  expect skipped.map(bad => bad.number) == [1, 5]
  expect names(listing) == [["a"], ["f"]] and directories(listing) == ["top", "unknown"]
  expect paths(Tree(dirlisting.parse_lossy(lines[..3].join("\n"), today).0)) == ["a"]
}

test "a message among the entries, or after the last, begins no section" {
  message = "ls: cannot access 'x': Permission denied"
  text = ".:\n{file_line("f")}\n{message}\n{file_line("g")}\n\n226 Transfer complete"
  (listing, skipped) = dirlisting.parse_lossy(text, today)
  expect skipped.map(bad => bad.number) == [3, 6]
  expect directories(listing) == ["."] and paths(Tree(listing)) == ["f", "g"]
}

test "a section of unknown directory ends at a heading, or at a line that may have been one" {
  text = ".:\nx:\n{file_line("1")}\ny:\nz:\n{file_line("2")}\n./a:\n{file_line("3")}"
  (listing, _) = dirlisting.parse_lossy(text, today)
  expect names(listing) == [[], ["1"], ["2"], ["3"]]
  expect directories(listing) == [".", "unknown", "unknown", "./a"]
}

test "a damaged entry in a known style isn't taken for a lost heading" {
  damaged = each(file_line("a:").replace("Jan", "Okt"), "02-30-27  03:26PM  1 a")
  (listing, skipped) = dirlisting.parse_lossy(".:\n\n{damaged}\n{file_line("f")}", today)
  expect skipped.size == 1 and paths(Tree(listing)) == ["f"]
}
