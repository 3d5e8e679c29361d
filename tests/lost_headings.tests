// Where files go when they follow a bad line that may have been a heading.

import dirlisting { Listing }
import ./helpers { directory_line, file_line, today }

fn names(listing: Listing) -> List<List<Text>> {
  listing.sections.map(section => section.entries.map(entry => entry.name))
}

// This is ls -lR of a folder with the directories "a" and "b\nc".
fn broken_heading() -> Text {
  top = ".:\n{directory_line("a")}\n{directory_line("b\nc")}"
  "{top}\n\n./a:\n{file_line("1")}\n\n./b\nc:\n{file_line("2")}"
}

test "files under a broken heading don't join the directory before" {
  (listing, skipped) = dirlisting.parse_lossy(broken_heading(), today)
  expect skipped.map(bad => bad.number) == [4, 9, 10]
  expect names(listing) == [["a", "b"], ["1"], ["2"]]
}
