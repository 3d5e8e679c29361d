// What's reported when two listings are compared.

import dirlisting { Difference, Tree, TreeError }
import ./helpers { differences, directory_line, entry, file_line, known_tree, link_line, verdicts }

test "paths start at each tree's root, and come in byte order with a directory's contents after it" {
  was = known_tree(
    [".:", file_line("keep"), file_line("z"), directory_line("a"), file_line("a.txt")]
      + ["", "./a:", file_line("1")]
  )

  now = known_tree(
    ["/pub:", directory_line("b"), file_line("keep"), file_line("Z")]
      + ["", "/pub/b:", file_line("2")]
  )

  expect verdicts(was, now) == [
    ("Z", :added),
    ("a", :removed),
    ("a/1", :removed),
    ("a.txt", :removed),
    ("b", :added),
    ("b/2", :added),
    ("z", :removed),
  ]

  expect verdicts(was, was) == [] and verdicts(now, now) == []
}

test "names match byte for byte" {
  was = known_tree([file_line("é"), file_line("a ")])
  now = known_tree([file_line("e\u{301}"), file_line("a"), file_line("z")])
  expect verdicts(was, now)
    == [("a", :added), ("a ", :removed), ("e\u{301}", :added), ("z", :added), ("é", :removed)]
}

test "a changed path has its reasons and both entries" {
  was: List<Text> = [directory_line("d"), link_line("l -> x"), file_line("f"), file_line("g")]
  now: List<Text> = [
    "drwxr-xr-x 9 bob wheel 4096 Jan  7 09:00 d",
    "lrwxrwxrwx 1 ann staff 2 Jan  7 09:00 l -> yy",
    "-rwxr-xr-x 1 ann staff 6 Jan  7 09:00 f",
    directory_line("g"),
  ]

  expect verdicts(known_tree(was), known_tree(now)) == [
    ("f", :changed([:size, :newer, :permissions])),
    ("g", :changed([:kind])),
    ("l", :changed([:target])),
  ]

  expect differences(known_tree(was), known_tree(now))
      .map(found => (found.old_entry, found.new_entry))
    == [(2, 2), (3, 3), (1, 1)].map(((i, j)) => (some(entry(was[i])), some(entry(now[j]))))
}

test "the shift reaches the times" {
  tree = known_tree([file_line("f")])
  expect verdicts(tree, tree, 120) == [("f", :changed([:older]))]
  expect verdicts(tree, tree, -120) == [("f", :changed([:newer]))]
}

test "the deepest node on the way to a missing path decides its verdict" {
  line = file_line("1")
  was = known_tree([".:", directory_line("a"), "", "./a:", line])
  expect differences(was, known_tree([".:", directory_line("a")]))
    == [Difference { path: "a/1", verdict: :unconfirmed, old_entry: entry(line), new_entry: none }]
  expect verdicts(was, known_tree([".:", directory_line("a"), "", "./a:", "total 0"]))
    == [("a/1", :removed)]
  expect verdicts(was, known_tree([".:", file_line("a")]))
    == [("a", :changed([:kind])), ("a/1", :removed)]
  expect verdicts(was, known_tree([".:", link_line("a -> x")]))
    == [("a", :changed([:kind])), ("a/1", :unconfirmed)]
}

test "a link with a section shows what isn't under it" {
  link: List<Text> = [".:", link_line("a -> x"), "", "./a:"]
  was = known_tree(link + [file_line("1")], through_links: true)
  expect verdicts(was, known_tree(link, through_links: true)) == [("a/1", :removed)]
  expect verdicts(was, known_tree(link + ["?"], through_links: true)) == [("a/1", :unconfirmed)]
}

test "a file whose line may have been reported isn't called removed" {
  top: List<Text> = [".:", directory_line("a"), file_line("f")]
  was = known_tree(top + [file_line("g"), "", "./a:", file_line("1")])
  expect verdicts(was, known_tree(top + ["-????????? ? ? ? ? ? g", "", "./a:"]))
    == [("a/1", :removed), ("g", :unconfirmed)]

  denied = known_tree(top + ["", "./a:", "ls: a: Permission denied"])
  expect verdicts(was, denied) == [("a/1", :unconfirmed), ("g", :removed)]
  expect denied.get("a") is some(node) and node.is_listed and not node.is_complete
}

fn a_and_b() -> List<Text> {
  ["", "./a:", file_line("1"), file_line("3"), "", "./b:", file_line("2")]
}

test "nor is one on either side of a lost heading" {
  top: List<Text> = [".:", directory_line("a"), directory_line("b")]
  now = known_tree(top + ["", "./a:", file_line("1"), "", "./b", file_line("2")])
  expect verdicts(known_tree(top + a_and_b()), now)
    == [("a/3", :unconfirmed), ("b/2", :unconfirmed)]
}

test "a directory that only a heading mentions is there" {
  was = known_tree([".:", directory_line("a"), directory_line("b")] + a_and_b())
  expect verdicts(was, known_tree([".:", directory_line("b")] + a_and_b())) == []
  expect differences(known_tree([".:"]), known_tree([".:", "./a:"]))
    == [Difference { path: "a", verdict: :added, old_entry: none, new_entry: none }]
}

test "a comparison stops when its visitor fails" {
  var count = 0
  expect known_tree([]).compare(known_tree([file_line("b"), file_line("a")]), difference => {
    count += 1
    fail TreeError.duplicate(difference.path)
  }) fails :duplicate("a")

  expect count == 1
}

test "very deep trees are compared" {
  deep: List<Text> = [".:", ".{"/a".repeat(50_000)}:"]
  expect verdicts(known_tree(deep + [file_line("x")]), known_tree(deep))
    == [("{"a/".repeat(50_000)}x", :removed)]

  var count = 0
  known_tree([]).compare(known_tree(deep), _ => count += 1)
  expect count == 50_000
}

fn with_locked() -> Tree {
  known_tree(
    [".:", directory_line("docs"), directory_line("locked"), file_line("notes.txt")]
      + ["", "./docs:", file_line("1"), file_line("3"), "", "./locked:", file_line("2")]
  )
}

// ls -lR * gives the directories in its top no lines of their own.
test "a directory that ls -lR * couldn't read isn't called removed" {
  now: List<Text> = [file_line("notes.txt"), "", "docs:", file_line("1")]
  denied = known_tree(now + ["ls: cannot open directory 'locked': Permission denied"])
  expect verdicts(with_locked(), denied)
    == [("docs/3", :unconfirmed), ("locked", :unconfirmed), ("locked/2", :unconfirmed)]
  expect verdicts(with_locked(), known_tree(now))
    == [("docs/3", :removed), ("locked", :unconfirmed), ("locked/2", :unconfirmed)]
  expect known_tree(now).get("") is some(top) and top.is_listed and not top.is_complete
}

test "a top that has a line for each of its directories shows which are gone" {
  top: List<Text> = [directory_line("docs"), file_line("notes.txt")]
  now = known_tree(top + ["", "./docs:", file_line("1"), file_line("3")])
  expect verdicts(with_locked(), now) == [("locked", :removed), ("locked/2", :removed)]
}

test "a listing from dir is compared with one from ls" {
  was = known_tree([
    ` Directory of C:\work`,
    "",
    "01/05/2027  12:00 PM    <DIR>          d",
    "",
    ` Directory of C:\work\d`,
    "",
    "01/05/2027  12:00 PM                 5 1",
    "01/05/2027  12:01 PM                 6 2",
  ])

  now = known_tree([".:", directory_line("d"), "", "./d:", file_line("1"), file_line("2")])
  expect verdicts(was, now) == [("d/2", :changed([:size, :older]))]
}
