// Which directories a tree knows all the contents of.

import dirlisting { Tree }
import ./helpers { directory_line, file_line, known_tree, link_line, paths }

const unreadable = "-????????? ? ? ? ? ? g"
const message = "ls: cannot access 'x': Permission denied"

// The root's path is "".
fn complete(tree: Tree) -> List<Text> {
  ([""] + paths(tree)).filter(path => tree.get(path)?.is_complete == true)
}

test "a directory or a link is complete if it has a section with no bad lines" {
  tree = known_tree(
    [
      directory_line("a"),
      directory_line("unread"),
      file_line("f"),
      link_line("l -> a"),
      link_line("unfollowed -> a"),
      directory_line("x"),
      "./a:",
      "./l:",
      "./x/y:",
    ],
    through_links: true,
  )

  expect complete(tree) == ["", "a", "l", "x/y"]
}

test "a directory isn't complete if it directly holds one that only a heading mentions" {
  line = each(directory_line("a"), link_line("a -> x"))
  tree = known_tree([".:", line, "./a:", each("./a/b:", "./a/b/c:")], through_links: true)
  expect complete(tree).filter(path => not path.starts_with("a/b")) == [""]
  expect tree.get("a")?.is_listed == true
}

test "a directory's line counts even if it comes after its section" {
  expect complete(known_tree(["./a:", "", ".:", directory_line("a")])) == ["", "a"]
}

fn top_with(names: [Str]) -> List<Text> { [".:"] + names.map(name => directory_line(name)) }

test "a reported line counts against the last heading before it" {
  bad: Text = each(unreadable, message, "\n{message}")
  tree = known_tree(top_with(["a", "b"]) + ["./a:", file_line("1"), bad, "./b:"])
  expect complete(tree) == ["", "b"] and tree.get("a")?.is_listed == true
}

test "a line before any heading counts against the first section" {
  expect complete(known_tree([directory_line("a"), unreadable, "./a:"])) == ["a"]
  expect complete(known_tree([message, ".:", directory_line("a"), "./a:"])) == ["a"]
  expect complete(known_tree([message, "a:", "", "b:"])) == ["b"]
  expect complete(known_tree([each(message, unreadable)])) == []
}

test "a line still counts once the sections of unknown directory are dropped" {
  lost: List<Text> = ["", "./b", file_line("2"), unreadable, "./c:"]
  expect complete(known_tree(top_with(["a", "c"]) + ["./a:"] + lost)) == ["", "c"]
  expect complete(known_tree([directory_line("c")] + lost)) == ["c"]
}

test "a first heading with bad quoting counts against the first section that's left" {
  lost: List<Text> = ["'open:", each(file_line("f"), "total 0")]
  expect complete(known_tree(lost + ["", "a:", "", "b:"], unquote: true)) == ["b"]
  expect complete(known_tree(lost, unquote: true)) == []
}
