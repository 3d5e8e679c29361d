// Trees from listings whose names are paths, as those of rsync and tar are.

import dirlisting { Tree }
import ./helpers {
  directory_line, file_line, known_tree, paths, rsync_directory, rsync_file, rsync_link, today,
  verdicts, windows_directory,
}

fn tree_of_paths(lines: [Text], through_links: Bool = false) -> Tree {
  Tree(dirlisting.parse(lines.join("\n"), today), through_links, names_are_paths: true)
}

// Says whether a node has an entry, is listed, and is complete.
fn marks(built: Tree, path: Str) -> (Bool, Bool, Bool) {
  node = built.get(path) else panic("no such path")
  (node.entry is not none, node.is_listed, node.is_complete)
}

fn under_headings() -> Tree {
  known_tree([".:", directory_line("a"), "", "./a:", file_line("1")])
}

test "rsync's names are paths, if the caller says so" {
  lines = [
    rsync_directory("."),
    rsync_directory("docs"),
    rsync_file("docs/plan b.txt"),
    rsync_directory("docs/old"),
    rsync_file("docs/old/1"),
    rsync_file("z"),
  ]
  built = tree_of_paths(lines)
  expect paths(built) == ["docs", "docs/plan b.txt", "docs/old", "docs/old/1", "z"]
  expect built.root_path == "."
  expect built.get("docs")?.names() == ["plan b.txt", "old"]
  expect built.get("docs/old/1")?.entry?.name == "docs/old/1"
  expect Tree(dirlisting.parse(lines.join("\n"), today)) fails :unsafe_name("./docs/plan b.txt")
}

test "tar's ./ and final slash stay in an entry's name, and out of its path" {
  built = tree_of_paths([
    "drwxr-xr-x ann/staff 0 2027-01-05 12:00 ./",
    "drwxr-xr-x ann/staff 0 2027-01-05 12:00 ./a/",
    "-rw-r--r-- ann/staff 5 2027-01-05 12:00 ./a/1",
    "lrwxrwxrwx ann/staff 0 2027-01-05 12:00 ./l -> a/1",
  ])

  expect paths(built) == ["a", "a/1", "l"]
  expect built.get("a")?.entry?.name == "./a/"
  expect built.get("l")?.entry?.link_target == "a/1"
}

test "a directory is listed just if it has a line, even after its contents" {
  built = tree_of_paths([rsync_file("a/b/1"), rsync_directory("a"), rsync_directory("e")])
  expect paths(built) == ["a", "a/b", "a/b/1", "e"]
  expect marks(built, each("a", "e")) == (true, true, true)
  expect marks(built, "a/b") == (false, false, false)
  expect marks(built, "a/b/1") == (true, false, false)
}

test "a directory is complete even if it holds one that only a path mentions" {
  built = tree_of_paths([
    "drwxr-xr-x ann/staff 0 2027-01-05 12:00 a/",
    "-rw-r--r-- ann/staff 5 2027-01-05 12:00 a/b/1",
  ])

  expect marks(built, "a") == (true, true, true)
}

test "the root is listed and has no entry, with or without a line" {
  built = tree_of_paths([
    each(
      "",
      rsync_directory("."),
      rsync_directory("./"),
      rsync_directory("./."),
      "{rsync_directory(".")}\n{rsync_directory("..")}",
    ),
  ])
  expect paths(built) == [] and marks(built, "") == (false, true, true)
}

test "a path can't be given twice" {
  expect tree_of_paths([rsync_directory("a"), rsync_directory("./a/")]) fails :duplicate("./a/")
  expect tree_of_paths([
    rsync_file("a/1"),
    each(rsync_file("a/1"), rsync_directory("a/1"), rsync_link("a/1")),
  ]) fails :duplicate("a/1")
}

test "no path lies under a file, whichever comes first" {
  below = each(rsync_file("a/1"), rsync_directory("a/b/c"))
  through_links = each(false, true)
  expect tree_of_paths([rsync_file("a"), below], through_links) fails :not_a_directory("a")
  expect tree_of_paths([below, rsync_file("a")], through_links) fails :not_a_directory("a")
}

test "a path lies under a link only if the caller allows it, and the link isn't listed" {
  lines = each([rsync_link("a"), rsync_file("a/2")], [rsync_file("a/2"), rsync_link("a")])
  expect tree_of_paths(lines) fails :not_a_directory("a")
  built = tree_of_paths(lines, through_links: true)
  expect paths(built) == ["a", "a/2"] and marks(built, "a") == (true, false, false)
}

test "a path's steps can't be empty, . or .." {
  name = each("/", "/etc/passwd", ".//a", "a//b", "a//", "././a", "a/.", "../", "./..", "a/../../x")
  expect tree_of_paths([rsync_directory(name)]) fails :unsafe_name(name)
}

test "quoting doesn't hide a path's steps" {
  expect paths(known_tree([rsync_file(`'a b'$'\057'c`)], unquote: true, names_are_paths: true))
    == ["a b", "a b/c"]
  expect known_tree(
    [rsync_file(`$'\056\056\057'x`)],
    unquote: true,
    names_are_paths: true,
  ) fails :unsafe_name("../x")
}

test "a backslash or a colon stays in a Unix step, and is refused in a Windows one" {
  name = each(`a/..\x`, `a/\#012`, "a/C:")
  expect paths(tree_of_paths([rsync_file(name)])) == ["a", name]
  expect tree_of_paths([windows_directory(name)]) fails :unsafe_name(name)
}

test "a listing of paths is compared with one that has headings" {
  was = under_headings()
  expect verdicts(was, tree_of_paths([rsync_directory("a"), rsync_file("a/1")])) == []
  expect verdicts(was, tree_of_paths([rsync_directory("a")])) == [("a/1", :removed)]
  expect verdicts(was, tree_of_paths([rsync_file("a/2")]))
    == [("a/1", :unconfirmed), ("a/2", :added)]
}

test "a reported line counts against every directory, wherever it comes" {
  var lines: List<Text> = [rsync_directory("a"), rsync_directory("e")]
  lines.insert(each(0..=2), "hrw-r--r-- ann/staff 0 2027-01-05 12:00 a/1 link to z")
  built = known_tree(lines, names_are_paths: true)
  expect marks(built, "") == (false, true, false) and marks(built, "e") == (true, true, false)
  expect verdicts(under_headings(), built) == [("a/1", :unconfirmed), ("e", :added)]
}

test "paths after what may have been a heading are refused, and unconfirmed once dropped" {
  lines: List<Text> = [rsync_directory("a"), "", "./a", rsync_file("a/1")]
  (listing, _) = dirlisting.parse_lossy(lines.join("\n"), today)
  expect Tree(listing, names_are_paths: true) fails :unknown_directory
  expect verdicts(under_headings(), known_tree(lines, names_are_paths: true))
    == [("a/1", :unconfirmed)]
}

test "names aren't paths in a listing that has a heading" {
  expect marks(tree_of_paths([".:", rsync_directory("a")]), "a") == (true, false, false)
  expect tree_of_paths([".:", rsync_file("a/1")]) fails :unsafe_name("./a/1")
  expect tree_of_paths([rsync_file("a/1"), "", "./b:"]) fails :unsafe_name("./a/1")
}
