import dirlisting { Tree }
import ./helpers { paths, tar_file, today }

fn line(kind: Str, name: Str) -> Text { "{kind}rwxr-xr-x 1 ann staff 1 Jan  5 12:00 {name}\n" }
fn file(name: Str) -> Text { line("-", name) }
fn folder(name: Str) -> Text { line("d", name) }

fn tree(parts: [Text], through_links: Bool = false) -> Tree {
  Tree(dirlisting.parse(parts.join(""), today), through_links)
}

test "entries go under their headings, however the top directory is named" {
  (heading, prefix, root_path) = each(
    (".:\n", "./", "."),
    ("/:\n", "/", "/"),
    ("/srv/pub/:\n", "/srv/pub/", "/srv/pub"),
    ("../up:\n", "../up/", "../up"),
    ("", "./", "."),
    ("", "", "."),
    ("", "/srv/pub/", "/srv/pub"),
  )

  built = tree([
    "{heading}{folder(".")}{folder("..")}{folder("a é")}{file(`b\c`)}",
    "\n{prefix}a é:\n{folder("x")}{file("y")}",
    "\n{prefix}a é/x:\n{file("y")}",
  ])

  expect built.root_path == root_path
  expect paths(built) == ["a é", "a é/x", "a é/x/y", "a é/y", `b\c`]
  expect built.get("")?.names() == ["a é", `b\c`]
  expect built.get("a é/x/y")?.entry?.kind == :file
  expect built.get("a é/z") is none and built.get("..") is none
}

test "an empty directory differs from one that wasn't listed" {
  built = tree([folder("empty"), folder("locked"), "\n./empty:\ntotal 0\n"])
  expect built.get("empty")?.is_listed == true and built.get("locked")?.is_listed == false
}

test "several top directories share a root" {
  built = tree(["/srv/a/x:\n", file("1"), "\n/srv/b:\n", file("2")])
  expect built.root_path == "/srv" and paths(built) == ["a", "a/x", "a/x/1", "b", "b/2"]
  expect built.get("a") is some(node) and node.entry is none and not node.is_listed
}

test "a file that's listed beside a directory doesn't go inside its parent" {
  expect paths(tree([file("1"), "\na/b:\n", file("2")])) == ["1", "a", "a/b", "a/b/2"]
  expect paths(tree([line("l", "b"), "\na:\n", folder("b"), "\na/b:\n"])) == ["b", "a", "a/b"]
}

test "a section may come before its directory's entry" {
  built = tree(["./a:\n", file("1"), "\n.:\n", folder("a")])
  expect paths(built) == ["a", "a/1"] and built.get("a")?.entry?.kind == :directory
}

fn windows(tag: Str, name: Str) -> Text { "01/05/2027  03:26 PM    {tag.pad_end(15)}{name}\n" }

test "Windows headings have drives and backslashes" {
  (top, below, root_path) = each(
    (` Directory of C:\`, ` Directory of C:\a`, `C:\`),
    (` Directory of \\host\share`, ` Directory of \\host\share\a`, `\\host\share`),
    ("", `.\a:`, "."),
  )

  built = tree(["{top}\n", windows("<DIR>", "a"), "\n{below}\n", windows("<DIR>", "b")])
  expect built.root_path == root_path and paths(built) == ["a", "a/b"]
}

// This is what ls -lR nope a b 2>&1 prints.
test "a message before a heading doesn't move the heading's files" {
  message = "{each("ls", "/bin/ls")}: cannot access 'nope': No such file or directory"
  text = "{message}\na:\ntotal 0\n{file("1")}\nb:\ntotal 0\n{file("2")}"
  (listing, skipped) = dirlisting.parse_lossy(text, today)
  expect paths(Tree(listing)) == ["a", "a/1", "b", "b/2"]
  expect skipped.map(bad => bad.line) == [message]
}

// ls -lR * and many FTP servers put no ./ before a heading.
test "a directory that's named like a Windows entry keeps its files" {
  meeting = "2026-05-01 10:30 1 on 1"
  built = tree(["a:\ntotal 0\n", file("1"), "\n{meeting}:\ntotal 0\n", file("2")])
  expect paths(built) == ["a", "a/1", meeting, "{meeting}/2"]
}

// BSD's ls -lR pub gives pub no heading.
test "a subdirectory that can't be read doesn't move the others" {
  top = each("pub", "/srv/pub")
  unreadable = folder("a").replace("Jan", "Okt")
  text = "{unreadable}{folder("b")}\n{top}/a:\n{file("1")}\n{top}/b:\n{file("2")}"
  built = Tree(dirlisting.parse_lossy(text, today).0)
  expect built.root_path == top and paths(built) == ["b", "b/2", "a", "a/1"]
}

test "a first heading that can't be read doesn't move the root" {
  text = "{folder("a")}{folder("b")}\n./a\n\n./a/b:\n{file("1")}\n./b:\n{file("2")}"
  built = Tree(dirlisting.parse_lossy(text, today).0)
  expect built.root_path == "." and paths(built) == ["a", "a/b", "a/b/1", "b", "b/2"]
}

test "Windows headings aren't taken for names when no entry could be read" {
  top = each(`C:\work`, `\\host\share`, ".")
  unreadable = "31/01/2027  15:26    <DIR>          a"
  text = " Directory of {top}\n\n{unreadable}\n\n Directory of {top}\\a\n"
  built = Tree(dirlisting.parse_lossy(text, today).0)
  expect built.root_path == top and paths(built) == ["a"]
}

test "Windows headings over Unix entries make no false directories" {
  built = tree([folder("a"), "\n.\\a:\n", folder("b"), "\n.\\a\\b:\n", file("f")])
  expect paths(built) == ["a", "a/b", "a/b/f"] and built.get("a")?.is_listed == true
}

test "Windows headings over Unix entries can't lead out of the root" {
  expect tree([
    folder("a"),
    "\n.\\a:\n",
    folder("b"),
    "\n.\\..\\x:\n",
    file("f"),
  ]) fails :unsafe_name(`.\..\x`)
  expect tree([".\\a:\n", file(each(`..\x`, "C:"))]) fails :unsafe_name(_)
}

test "a Unix directory may be named like a Windows path" {
  expect paths(tree([".:\n", folder(`.\a`), "\n./.\\a:\n", file("f")])) == [`.\a`, `.\a/f`]
  expect paths(tree([folder(`:\a`), "\n/:\\a:\n", file("f")])) == [`:\a`, `:\a/f`]
  expect paths(tree([".:\n", file(`a\b:`)])) == [`a\b:`]
}

test "a backslash in a Unix heading is part of a name" {
  expect paths(tree([`a\b:`, "\n\nc:\n"])) == [`a\b`, "c"]
  expect paths(tree([`.\a:`, "\n", file("1"), "\nc:\n"])) == [`.\a`, `.\a/1`, "c"]
}

test "nothing can lead out of the root" {
  expect tree([file(each("../x", "/etc/passwd", "a/b"))]) fails :unsafe_name(_)
  expect tree([windows("<DIR>", each(`..\x`, "C:"))]) fails :unsafe_name(_)
  expect tree([".:\n\n{each("..", "./a/../..")}:\n", file("x")]) fails :unsafe_name(_)
  expect tree([".:\n\n/etc:\n", file("x")]) fails :outside_root("/etc")
  expect tree([folder("a"), "\n/pub/a:\n\n/etc:\n"]) fails :outside_root("/etc")
}

test "a name with a zero byte is parsed, and gives no tree" {
  (text, at_fault) = each(
    (file("..\0"), "./..\0"),
    (".:\n{file("a")}\n./x\0/etc:\n{file("passwd")}", "./x\0/etc"),
    (tar_file("x\0/etc/passwd"), "x\0/etc/passwd"),
  )

  listing = dirlisting.parse(text, today)
  expect Tree(listing, names_are_paths: text.contains("ann/")) fails :unsafe_name(at_fault)
}

test "nothing is listed twice" {
  expect tree([line("l", "a -> /"), folder("a")]) fails :duplicate("./a")
  expect tree([folder("a"), "\n./a:\n\na/:\n"]) fails :duplicate("a/")
}

test "nothing goes under a file, or under a link unless the caller allows it" {
  parent = ".:\n{line(each("-", "l"), "a")}\n"
  child = "./{each("a", "a/b")}:\n{file("x")}\n"
  expect tree([parent, child]) fails :not_a_directory(_)
  expect tree([child, parent]) fails :not_a_directory("./a")
  expect tree([file("a"), "\n./a:\n"], through_links: true) fails :not_a_directory("./a")
  expect paths(tree([line("l", "a"), "\n./a:\n", file("x")], through_links: true)) == ["a", "a/x"]
}

test "a top section with no heading is the root, and can't be listed again" {
  expect tree([file("1"), "\n.:\n", file("2")]) fails :duplicate(".")
}

test "a heading that can't be read is reported, and its files give no tree" {
  (listing, skipped) = dirlisting.parse_lossy(".:\n{folder("a")}\n./a\n{file("1")}", today)
  expect skipped.map(bad => bad.line) == ["./a"]
  expect Tree(listing) fails :unknown_directory
}

test "a tree's errors name the path at fault" {
  cases: List<(dirlisting.TreeError, Str)> = [
    (:unsafe_name("a"), "could lead out of its directory"),
    (:outside_root("a"), "isn't under the listing's top directory"),
    (:duplicate("a"), "is listed twice"),
    (:not_a_directory("a"), "is a file or a link, but has entries under it"),
  ]

  for (error, reason) in cases { expect "{error}" == "\"a\" {reason}" }
  expect "{dirlisting.TreeError.unknown_directory}"
    == "some entries' directory is unknown, since their heading can't be read"
}

test "a walk stops when its visitor fails" {
  var count = 0
  expect tree([file("a"), file("b")]).walk((path, _) => {
    count += 1
    fail dirlisting.TreeError.duplicate(path)
  }) fails :duplicate("a")

  expect count == 1
}

test "a very deep tree is built and walked" {
  var count = 0
  tree([".:\n\n.{"/a".repeat(50_000)}:\n", file("x")]).walk((_, _) => count += 1)
  expect count == 50_001
}
