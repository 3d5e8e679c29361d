// Trees from listings that have headings.

import dirlisting { Tree }
import ./helpers {
  directory_line, entry, file_line, link_line, paths, strict_tree, tar_file, today,
  windows_directory,
}

test "entries go under their headings, however the top directory is named" {
  (heading, prefix, root_path) = each(
    (".:", "./", "."),
    ("/:", "/", "/"),
    ("/srv/pub/:", "/srv/pub/", "/srv/pub"),
    ("../up:", "../up/", "../up"),
    ("", "./", "."),
    ("", "", "."),
    ("", "/srv/pub/", "/srv/pub"),
  )

  built = strict_tree(
    [heading, directory_line("."), directory_line(".."), directory_line("a é"), file_line(`b\c`)]
      + ["", "{prefix}a é:", directory_line("x"), file_line("y")]
      + ["", "{prefix}a é/x:", file_line("y")]
  )

  expect built.root_path == root_path
  expect paths(built) == ["a é", "a é/x", "a é/x/y", "a é/y", `b\c`]
  expect built.get("")?.names() == ["a é", `b\c`]
  expect built.get("a é/x/y")?.entry?.kind == :file
  expect built.get("a é/z") is none and built.get("..") is none
}

test "an empty directory differs from one that wasn't listed" {
  built = strict_tree([directory_line("empty"), directory_line("locked"), "\n./empty:", "total 0"])
  expect built.get("empty")?.is_listed == true and built.get("locked")?.is_listed == false
}

test "several top directories share a root" {
  built = strict_tree(["/srv/a/x:", file_line("1"), "", "/srv/b:", file_line("2")])
  expect built.root_path == "/srv" and paths(built) == ["a", "a/x", "a/x/1", "b", "b/2"]
  expect built.get("a") is some(node) and node.entry is none and not node.is_listed
}

test "a file that's listed beside a directory doesn't go inside its parent" {
  expect paths(strict_tree([file_line("1"), "", "a/b:", file_line("2")]))
    == ["1", "a", "a/b", "a/b/2"]
  expect paths(strict_tree([link_line("b"), "", "a:", directory_line("b"), "", "a/b:"]))
    == ["b", "a", "a/b"]
}

test "a section may come before its directory's entry" {
  built = strict_tree(["./a:", file_line("1"), "", ".:", directory_line("a")])
  expect paths(built) == ["a", "a/1"] and built.get("a")?.entry?.kind == :directory
}

test "Windows headings have drives and backslashes" {
  (top, below, root_path) = each(
    (` Directory of C:\`, ` Directory of C:\a`, `C:\`),
    (` Directory of \\host\share`, ` Directory of \\host\share\a`, `\\host\share`),
    ("", `.\a:`, "."),
  )

  built = strict_tree([top, windows_directory("a"), "", below, windows_directory("b")])
  expect built.root_path == root_path and paths(built) == ["a", "a/b"]
}

// This is what ls -lR nope a b 2>&1 prints.
test "a message before a heading doesn't move the heading's files" {
  message = "{each("ls", "/bin/ls")}: cannot access 'nope': No such file or directory"
  text = "{message}\na:\ntotal 0\n{file_line("1")}\n\nb:\ntotal 0\n{file_line("2")}\n"
  (listing, skipped) = dirlisting.parse_lossy(text, today)
  expect paths(Tree(listing)) == ["a", "a/1", "b", "b/2"]
  expect skipped.map(bad => bad.line) == [message]
}

// ls -lR * and many FTP servers put no ./ before a heading.
test "a directory that's named like a Windows entry keeps its files" {
  meeting = "2026-05-01 10:30 1 on 1"
  built =
    strict_tree(["a:", "total 0", file_line("1"), "", "{meeting}:", "total 0", file_line("2")])
  expect paths(built) == ["a", "a/1", meeting, "{meeting}/2"]
}

// BSD's ls -lR pub gives pub no heading.
test "a subdirectory that can't be read doesn't move the others" {
  top = each("pub", "/srv/pub")
  lines: List<Text> = [directory_line("a").replace("Jan", "Okt"), directory_line("b")]
    + ["", "{top}/a:", file_line("1"), "", "{top}/b:", file_line("2")]
  built = Tree(dirlisting.parse_lossy(lines.join("\n"), today).0)
  expect built.root_path == top and paths(built) == ["b", "b/2", "a", "a/1"]
}

test "a first heading that can't be read doesn't move the root" {
  lines: List<Text> = [directory_line("a"), directory_line("b"), "", "./a"]
    + ["", "./a/b:", file_line("1"), "", "./b:", file_line("2")]
  built = Tree(dirlisting.parse_lossy(lines.join("\n"), today).0)
  expect built.root_path == "." and paths(built) == ["a", "a/b", "a/b/1", "b", "b/2"]
}

test "Windows headings aren't taken for names when no entry could be read" {
  top = each(`C:\work`, `\\host\share`, ".")
  unreadable = "31/01/2027  15:26    <DIR>          a"
  text = " Directory of {top}\n\n{unreadable}\n\n Directory of {top}\\a\n"
  built = Tree(dirlisting.parse_lossy(text, today).0)
  expect built.root_path == top and paths(built) == ["a"]
}

fn under_windows_heading() -> List<Text> { [directory_line("a"), "", `.\a:`, directory_line("b")] }

test "Windows headings over Unix entries make no false directories" {
  built = strict_tree(under_windows_heading() + ["", `.\a\b:`, file_line("f")])
  expect paths(built) == ["a", "a/b", "a/b/f"] and built.get("a")?.is_listed == true
}

test "Windows headings over Unix entries can't lead out of the root" {
  lines = under_windows_heading() + ["", `.\..\x:`, file_line("f")]
  expect strict_tree(lines) fails :unsafe_name(`.\..\x`)
  expect strict_tree([`.\a:`, file_line(each(`..\x`, "C:"))]) fails :unsafe_name(_)
}

test "a Unix directory may be named like a Windows path" {
  expect paths(strict_tree([".:", directory_line(`.\a`), "", `./.\a:`, file_line("f")]))
    == [`.\a`, `.\a/f`]
  expect paths(strict_tree([directory_line(`:\a`), "", `/:\a:`, file_line("f")]))
    == [`:\a`, `:\a/f`]
  expect paths(strict_tree([".:", file_line(`a\b:`)])) == [`a\b:`]
}

test "a backslash in a Unix heading is part of a name" {
  expect paths(strict_tree([`a\b:`, "", "c:"])) == [`a\b`, "c"]
  expect paths(strict_tree([`.\a:`, file_line("1"), "", "c:"])) == [`.\a`, `.\a/1`, "c"]
}

test "nothing can lead out of the root" {
  expect strict_tree([file_line(each("../x", "/etc/passwd", "a/b"))]) fails :unsafe_name(_)
  expect strict_tree([windows_directory(each(`..\x`, "C:"))]) fails :unsafe_name(_)
  expect strict_tree([".:", "", each("..:", "./a/../..:"), file_line("x")]) fails :unsafe_name(_)
  expect strict_tree([".:", "", "/etc:", file_line("x")]) fails :outside_root("/etc")
  expect strict_tree([directory_line("a"), "", "/pub/a:", "", "/etc:"]) fails :outside_root("/etc")
}

test "a name with a zero byte is parsed, and gives no tree" {
  (text, at_fault) = each(
    (file_line("..\0"), "./..\0"),
    (".:\n{file_line("a")}\n\n./x\0/etc:\n{file_line("passwd")}", "./x\0/etc"),
    (tar_file("x\0/etc/passwd"), "x\0/etc/passwd"),
  )

  listing = dirlisting.parse(text, today)
  expect Tree(listing, names_are_paths: text.contains("ann/")) fails :unsafe_name(at_fault)
}

test "nothing is listed twice" {
  expect strict_tree([link_line("a -> /"), directory_line("a")]) fails :duplicate("./a")
  expect strict_tree([directory_line("a"), "", "./a:", "", "a/:"]) fails :duplicate("a/")
}

test "nothing goes under a file, or under a link unless the caller allows it" {
  parent: List<Text> = [".:", each(file_line("a"), link_line("a")), ""]
  child: List<Text> = [each("./a:", "./a/b:"), file_line("x"), ""]
  expect strict_tree(parent + child) fails :not_a_directory(_)
  expect strict_tree(child + parent) fails :not_a_directory("./a")
  expect strict_tree([file_line("a"), "\n./a:"], through_links: true) fails :not_a_directory("./a")
  expect paths(strict_tree([link_line("a"), "", "./a:", file_line("x")], through_links: true))
    == ["a", "a/x"]
}

test "a top section with no heading is the root, and can't be listed again" {
  expect strict_tree([file_line("1"), "", ".:", file_line("2")]) fails :duplicate(".")
}

test "a heading that can't be read is reported, and its files give no tree" {
  text = ".:\n{directory_line("a")}\n\n./a\n{file_line("1")}\n"
  (listing, skipped) = dirlisting.parse_lossy(text, today)
  expect skipped.map(bad => bad.line) == ["./a"]
  expect Tree(listing) fails :unknown_directory
}

test "a tree's errors name the path at fault" {
  cases: List<(dirlisting.TreeError, Str)> = [
    (:unsafe_name("a"), "could lead out of its directory"),
    (:outside_root("a"), "isn't under the listing's top directory"),
    (:duplicate("a"), "is listed twice"),
    (:not_a_directory("a"), "is a file or a link, but has entries under it"),
  ]

  for (error, reason) in cases { expect "{error}" == "\"a\" {reason}" }
  expect "{dirlisting.TreeError.unknown_directory}"
    == "some entries' directory is unknown, since their heading can't be read"
}

test "a walk stops when its visitor fails" {
  var count = 0
  expect strict_tree([file_line("a"), file_line("b")]).walk((path, _) => {
    count += 1
    fail dirlisting.TreeError.duplicate(path)
  }) fails :duplicate("a")

  expect count == 1
}

test "a very deep tree is built and walked" {
  var count = 0
  strict_tree([".:", "", ".{"/a".repeat(50_000)}:", file_line("x")]).walk((_, _) => count += 1)
  expect count == 50_001
}

test "get ignores empty steps, and follows nothing but names" {
  built = strict_tree([".:", directory_line("a"), "", "./a:", file_line("1")])
  expect built.get(each("a/1", "/a/1", "a//1/"))?.entry == entry(file_line("1"))
  expect built.get("/") is some(top) and top.entry is none and top.names() == ["a"]
  expect built.get(each(".", "./a", "a/..", "a/1/x", "A/1")) is none
}

test "a byte order mark and CR LF endings stay out of the headings" {
  text = "\u{feff}.:\r\n{directory_line("a")}\r\n\r\n./a:\r\n{file_line("1")}\r\n"
  built = Tree(dirlisting.parse(text, today))
  expect built.root_path == "." and paths(built) == ["a", "a/1"]
  expect built.get(each("", "a"))?.is_complete == true
}
