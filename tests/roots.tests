// Trees whose root the caller gives.

import dirlisting { Tree }
import ./helpers {
  directory_line, file_line, known_tree, paths, tar_directory, tar_file, today, verdicts,
  windows_directory,
}

fn archive(lines: [Text], root_path: Str) -> Tree {
  known_tree(lines, names_are_paths: true, root_path: root_path)
}

// tar -cf a.tar proj
fn proj() -> List<Text> {
  [tar_directory("proj/"), tar_file("proj/a"), tar_directory("proj/d/"), tar_file("proj/d/1")]
}

test "the root's steps are taken off each path, and stay in each name" {
  built = archive(proj(), each("proj", "./proj/"))
  expect built.root_path == "proj" and paths(built) == ["a", "d", "d/1"]
  expect built.get("d/1")?.entry?.name == "proj/d/1"
  expect built.get("") is some(top) and top.entry is none and top.is_complete
  expect verdicts(
    known_tree(["proj:", file_line("a"), directory_line("d"), "", "proj/d:", file_line("1")]),
    built,
  ) == []
}

test "a root may have several steps, and no line" {
  built = archive([tar_file("./srv/proj/a")], "srv//proj")
  expect built.root_path == "srv/proj" and paths(built) == ["a"]
  expect built.get("")?.is_listed == true
}

test "a path outside the root is refused as such" {
  path = each("project/x", "pro", "x/proj/a", "./", ".")
  expect archive(proj() + [tar_file(path)], "proj") fails :outside_root(path)
  expect archive(proj(), each("proj/d", "/proj", "/", "../proj")) fails :outside_root("proj/")
}

test "an unsafe path is refused whatever the root is" {
  path = each("proj/../x", "proj//x", "proj/.", "../proj/x", "/proj/x")
  root_path = each("proj", ".", "/proj", "/", "../proj", "proj/..")
  expect archive([tar_file(path)], root_path) fails :unsafe_name(path)
}

test "a root whose line shows a file or a link isn't taken for an empty directory" {
  line = each(tar_file("proj"), "lrwxrwxrwx ann/staff 0 2027-01-05 12:00 proj -> /data")
  expect known_tree(
    each([line], [line, tar_file("proj/a")]),
    through_links: each(false, true),
    names_are_paths: true,
    root_path: "proj",
  ) fails :not_a_directory("proj")
}

test "a root keeps ls -lR * from moving into its only directory" {
  was: List<Text> = [file_line("notes.txt"), "", "docs:", file_line("1")]
  now: List<Text> = ["docs:", file_line("1")]
  built = known_tree(now, root_path: ".")
  expect verdicts(known_tree(was, root_path: "."), built) == [("notes.txt", :unconfirmed)]
  expect built.root_path == "." and built.get("")?.is_listed == false
  expect known_tree(now).root_path == "docs"
  expect known_tree(now, root_path: "other") fails :outside_root("docs")
}

test "a top section with no heading is the root's" {
  expect paths(known_tree(["d????????? ? ? ? ? ? a", "", "./a:", file_line("1")], root_path: "."))
    == ["a", "a/1"]
  expect paths(known_tree([directory_line("a"), "", "/pub/a:", file_line("1")], root_path: "/pub"))
    == ["a", "a/1"]
  built = known_tree([file_line("1")], root_path: "/pub/")
  expect built.root_path == "/pub" and paths(built) == ["1"]
  expect known_tree([file_line("1"), "", "pub:"], root_path: "pub") fails :duplicate("pub")
}

test "a root is spelled as the listing's headings are" {
  lines: List<Text> = [` Directory of C:\work\a`, "", windows_directory("b")]
  built = known_tree(lines, root_path: each(`C:\work`, `C:\work\`, `C:\.\work/`))
  expect built.root_path == `C:\work` and paths(built) == ["a", "a/b"]
  expect known_tree(lines, root_path: each(`D:\work`, "work")) fails :outside_root(`C:\work\a`)
}

test "a heading can't climb out of the root" {
  expect known_tree(["../x:", file_line("1")], root_path: ".") fails :unsafe_name("../x")
  expect known_tree(["/pub/../etc:", file_line("1")], root_path: "/pub") fails :unsafe_name(
    "/pub/../etc"
  )
}

test "a root is matched against unquoted paths and headings, and isn't unquoted itself" {
  (lines, names_are_paths): (List<Text>, Bool) = each(
    ([tar_directory("'my proj/'"), tar_file("'my proj/a b'")], true),
    (["'my proj':", file_line("'a b'")], false),
  )

  listing = dirlisting.parse(lines.join("\n"), today, unquote: true)
  built = Tree(listing, names_are_paths: names_are_paths, root_path: "my proj")
  expect built.root_path == "my proj" and paths(built) == ["a b"]
  expect Tree(listing, false, names_are_paths, root_path: "'my proj'") fails :outside_root(_)
}

test "a message of tar's leaves a given root listed, but not complete" {
  folder = known_tree(
    ["proj:", file_line("a"), directory_line("d"), "", "proj/d:", file_line("1")],
    root_path: "proj",
  )

  lines = [tar_directory("proj/"), tar_directory("proj/d/")]
  expect verdicts(folder, archive(lines, "proj")) == [("a", :removed), ("d/1", :removed)]

  damaged = archive(lines[..] + ["tar: Skipping to next header"], "proj")
  expect verdicts(folder, damaged) == [("a", :unconfirmed), ("d/1", :unconfirmed)]
  expect damaged.get("") is some(top) and top.is_listed and not top.is_complete
}

test "an empty root is ." {
  built = known_tree(["docs:", file_line("1")], root_path: "")
  expect built.root_path == "." and paths(built) == ["docs", "docs/1"]
}

test "an absolute heading is under the root /, and under no relative one" {
  lines: List<Text> = ["/srv/pub:", file_line("1")]
  built = known_tree(lines, root_path: "/")
  expect paths(built) == ["srv", "srv/pub", "srv/pub/1"] and built.get("")?.is_listed == false
  expect ([""] + paths(built)).filter(path => built.get(path)?.is_complete == true) == ["srv/pub"]
  expect known_tree(lines, root_path: "srv") fails :outside_root("/srv/pub")
}

test "a line for . is left out whatever it shows, even if . is given as the root" {
  expect paths(archive([tar_file("."), tar_file("a")], ".")) == ["a"]
}

test "a file on the way to an unsafe step is the fault, unless the root has steps" {
  lines = [tar_file("proj/a"), tar_file("proj/a/b/..")]
  expect archive(lines, ".") fails :not_a_directory("proj/a")
  expect archive(lines, "proj") fails :unsafe_name("proj/a/b/..")
  expect archive([tar_file("a"), tar_file("a/..")], ".") fails :unsafe_name("a/..")
  expect known_tree([".:", file_line("a"), "./a/..:"]) fails :not_a_directory("./a/..")
}
