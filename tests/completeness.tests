// Which directories a tree knows all the contents of.

import dirlisting { Tree }
import ./helpers { directory_line, file_line, known_tree, link_line, paths }

const unreadable = "-????????? ? ? ? ? ? g"
const message = "ls: cannot access 'x': Permission denied"

// The root's path is "".
fn complete(tree: Tree) -> List<Text> {
  ([""] + paths(tree)).filter(path => tree.get(path)?.is_complete == true)
}

test "a directory or a link is complete if it has a section with no bad lines" {
  tree = known_tree([
    directory_line("a"),
    directory_line("unread"),
    file_line("f"),
    link_line("l -> a"),
    link_line("unfollowed -> a"),
    "./a:",
    "./l:",
    "./x/y:",
  ])

  expect complete(tree) == ["", "a", "l", "x/y"]
}

test "a reported line counts against the last heading before it" {
  bad: Text = each(unreadable, message, "\n{message}")
  tree = known_tree([".:", "./a:", file_line("1"), bad, "./b:"])
  expect complete(tree) == ["", "b"] and tree.get("a")?.is_listed == true
}

test "a line before any heading counts against the first section" {
  expect complete(known_tree([file_line("f"), unreadable, "./a:"])) == ["a"]
  expect complete(known_tree([message, ".:", "./a:"])) == ["a"]
  expect complete(known_tree([message, "a:", "", "b:"])) == ["b"]
  expect complete(known_tree([each(message, unreadable)])) == []
}

test "a line still counts once the sections of unknown directory are dropped" {
  lost: List<Text> = ["", "./b", file_line("2"), unreadable, "./c:"]
  expect complete(known_tree([".:", "./a:"] + lost)) == ["", "c"]
  expect complete(known_tree([file_line("f")] + lost)) == ["c"]
}

test "a first heading with bad quoting counts against the first section that's left" {
  lost: List<Text> = ["'open:", each(file_line("f"), "total 0")]
  expect complete(known_tree(lost + ["", "a:", "", "b:"], unquote: true)) == ["b"]
  expect complete(known_tree(lost, unquote: true)) == []
}
