// Draws a folder, prints it as several programs would, and expects the same folder back.

import dirlisting { Kind, Tree }
import ./helpers { entry, today }
import ./odd_names

// There are few names, so that the same one turns up in several directories.
table Name | unix: Str    | windows: Str {
  plain    | "a"          | "a"
  longer   | "ab"         | "ab"
  spaces   | " a  é "     | " a  é"
  dots     | "..."        | "..a"
  odd      | `b\c:`       | "a -> b"
  total    | "total 5"    | "1 File(s)"
  dated    | "2020-01-05" | "01-05-27  1"
}

type Shape = file | link | directory | unlisted_directory

// Adds a file to one of the directories that came before it.
data Step { parent: u8, name: Name, shape: Shape }
type Steps = List<Step> where it.size <= 24

// `top` is the top directory's heading, and `prefix` begins each of the others. `is_windows` is the
// style of the entries, which needn't be that of the paths.
table Program  | top: Str?      | prefix: Str     | root_path: Str | is_windows: Bool {
  gnu          | "."            | "./"            | "."            | false
  gnu_named    | "../pub"       | "../pub/"       | "../pub"       | false
  gnu_absolute | "/"            | "/"             | "/"            | false
  bsd          | none           | "./"            | "."            | false
  bsd_named    | none           | "pub/"          | "pub"          | false
  ftp          | none           | ""              | "."            | false
  ftp_absolute | none           | "/srv/pub/"     | "/srv/pub"     | false
  dir          | `C:\My Work`   | `C:\My Work\`   | `C:\My Work`   | true
  dir_drive    | `C:\`          | `C:\`           | `C:\`          | true
  dir_share    | `\\host\share` | `\\host\share\` | `\\host\share` | true
  iis          | none           | `.\`            | "."            | true
  iis_as_ls    | none           | `.\`            | "."            | false
  ported_ls    | "."            | `.\`            | "."            | false
  ported_drive | `d:\pub`       | `d:\pub\`       | `d:\pub`       | false
  ported_share | `\\host\share` | `\\host\share\` | `\\host\share` | false
}

fn Program.has_windows_paths(self) -> Bool { @prefix.ends_with(`\`) }

data File { path: Text, name: Text, kind: Kind, line: Text, is_listed: Bool }
data Folder { path: Text, files: List<File> = [] }

// Each file has a time of its own, so no two entries are equal.
fn Program.entry_line(self, name: Str, kind: Kind, serial: Int) -> Text {
  clock = "12:{serial.zero_pad(2)}"
  match (@is_windows, kind) {
    (false, :directory) => "drwxr-xr-x 2 ann staff 4096 Jan  5 {clock} {name}"
    (false, :link) => "lrwxrwxrwx 1 ann staff 4 Jan  5 {clock} {name} -> ../x"
    (false, _) => "-rw-r--r-- 1 ann staff 12 Jan  5 {clock} {name}"
    (true, :directory) => "01/05/2027  {clock} PM    <DIR>          {name}"
    (true, :link) => "01/05/2027  {clock} PM    <JUNCTION>     {name} [C:\\x]"
    (true, _) => "01/05/2027  {clock} PM             1,024 {name}"
  }
}

// Returns the directories that are listed, each after its parent.
fn draw(steps: [Step], program: Program) -> List<Folder> {
  var folders: List<Folder> = [Folder { path: "" }]
  for serial, step in steps {
    name = if program.has_windows_paths() { step.name.windows } else { step.name.unix }
    parent = Int(step.parent) % folders.size
    if folders[parent].files.any(file => file.name == name) { continue }
    path: Text = if parent == 0 { name } else { "{folders[parent].path}/{name}" }
    kind: Kind = match step.shape {
      :file => :file
      :link => :link
      :directory | :unlisted_directory => :directory
    }

    is_listed = step.shape == :directory
    line = program.entry_line(name, kind, serial)
    folders[parent].files.push(File { path, name, kind, line, is_listed })
    if is_listed { folders.push(Folder { path }) }
  }

  folders
}

fn Program.heading(self, folder: Folder) -> Text? {
  below = if @has_windows_paths() { folder.path.replace("/", `\`) } else { folder.path }
  path: Text = if folder.path == "" { try @top } else { "{@prefix}{below}" }
  if @is_windows and @top is not none { " Directory of {path}" } else { "{path}:" }
}

fn Program.lines(self, folders: [Folder]) -> List<Text> {
  var lines = List<Text>()
  for folder in folders {
    if not lines.is_empty() { lines.push("") }
    if @heading(folder) is some(heading) { lines.push(heading) }
    lines.push(if @is_windows { "" } else { "total 8" })
    for name in [".", ".."] { lines.push(@entry_line(name, :directory, 59)) }
    for file in folder.files { lines.push(file.line) }
    if @is_windows { lines.push("               1 File(s)          1,024 bytes") }
  }

  lines
}

// Returns what's in a directory, with each subdirectory just before what's in it.
fn depth_first(folders: [Folder], path: Str) -> List<File> {
  folder = folders.first_where(folder => folder.path == path) else return []
  folder.files.flat_map(file => [file] + depth_first(folders, file.path))
}

fn expect_folders(tree: Tree, folders: [Folder]) {
  files = depth_first(folders, "")
  var walked = List<(Text, dirlisting.Entry?, Bool)>()
  tree.walk((path, node) => walked.push((path, node.entry, node.is_listed)))
  expect walked == files.map(file => (file.path, some(entry(file.line)), file.is_listed))
  for file in files {
    expect tree.get(file.path)?.entry == entry(file.line)
    expect tree.get("{file.path}/missing") is none
  }

  for folder in folders {
    expect tree.get(folder.path)?.names() == folder.files.map(file => file.name)
  }
}

test "a folder reads back, whichever program printed it" (steps: Steps, has_last_ending: Bool) {
  program = each(Program.all)
  ending = each("\n", "\r\n")
  folders = draw(steps, program)
  text = program.lines(folders).join(ending) + if has_last_ending { ending } else { "" }
  tree = Tree(dirlisting.parse(text, today))
  expect_folders(tree, folders)

  // With no heading at all, nothing says where the listing was made.
  is_named = program.top is not none or folders.size > 1
  expect tree.root_path == if is_named { program.root_path } else { "." }
}

// Each step adds a directory under one of those that came before it.
test "a tree reads back, however odd its names are" (
  steps: List<(u8, odd_names.Name)>,
  has_top_heading: Bool,
) {
  var folders: List<(Text, List<Text>)> = [(".", [])]
  for (pick, pieces) in steps {
    name = odd_names.spell(pieces)
    parent = Int(pick) % folders.size
    if folders[parent].1.has(name) { continue }
    folders[parent].1.push(name)
    folders.push(("{folders[parent].0}/{name}", []))
  }

  var text = ""
  for (path, names) in folders {
    if path != "." or has_top_heading { text.add("\n{path}:\n") }
    for name in names {
      text.add("drwxr-xr-x 2 ann staff 4096 Jan  5 12:00 {name}\n")
    }
  }

  tree = Tree(dirlisting.parse(text, today))
  var walked = List<Text>()
  tree.walk((path, _) => walked.push("./{path}"))
  expect walked.sorted() == folders[1..].map(folder => folder.0).sorted()
  for (path, names) in folders { expect tree.get(path[1..])?.names() == names }
}

test "names_are_paths changes nothing if there's a heading" (steps: Steps) {
  program = each(Program.all)
  folders = draw([Step { parent: 0, name: :plain, shape: :directory }] + steps, program)
  tree = Tree(dirlisting.parse(program.lines(folders).join("\n"), today), names_are_paths: true)
  expect_folders(tree, folders)
  expect tree.root_path == program.root_path
}

test "a folder reads back with its own root given" (steps: Steps) {
  program = each(Program.all)
  folders = draw([Step { parent: 0, name: :plain, shape: :directory }] + steps, program)
  listing = dirlisting.parse(program.lines(folders).join("\n"), today)
  tree = Tree(listing, root_path: program.root_path)
  expect_folders(tree, folders)
  expect tree.root_path == program.root_path
}

test "the order of sections doesn't decide where a file goes" (
  steps: Steps,
  swaps: List<(u8, u8)>,
) {
  program = each(Program.all.filter(program => program.top is not none))
  var folders = draw(steps, program)
  for (a, b) in swaps { folders.swap(Int(a) % folders.size, Int(b) % folders.size) }
  tree = Tree(dirlisting.parse(program.lines(folders).join("\n"), today))
  var walked = List<Text>()
  tree.walk((path, _) => walked.push(path))
  files = depth_first(folders, "")
  expect walked.sorted() == files.map(file => file.path).sorted()
  expect files.all(file => tree.get(file.path)?.entry == entry(file.line))
  expect tree.root_path == program.root_path
}

test "bad lines are reported, and move no file" (steps: Steps, places: List<u8>) {
  program = each(Program.all)
  folders = draw(steps, program)
  message = "ls: cannot open directory 'x': Permission denied"
  damaged = program.entry_line("lost", :file, 60)
  var lines = program.lines(folders)
  for place in places {
    // A message can come anywhere, and a damaged entry comes among the others.
    at = Int(place) % lines.size
    lines.insert(at, if lines[at].contains(" 12:") { damaged } else { message })
  }

  (listing, skipped) = dirlisting.parse_lossy(lines.join(each("\n", "\r\n")), today)
  expect_folders(Tree(listing), folders)
  expect skipped.size == places.size
  for bad in skipped {
    expect bad.line == lines[bad.number - 1] and (bad.line == message or bad.line == damaged)
  }
}

test "entries that can't be read move no other file" (steps: Steps, picks: List<u8>) {
  program = each(Program.all)
  var folders = draw(steps, program)
  files = depth_first(folders, "")

  // Under a top with a name and no heading, only a subdirectory's line shows where the root is.
  needs_subdirectory = program.top is none and program.root_path != "."
  last = folders[0].files.last_where(file => file.is_listed)?.path
  spared: Text? = if needs_subdirectory { last } else { none }
  var lost = Set<Text>()
  for pick in picks {
    if files.get(pick % 24) is some(file) and file.path != spared { lost.add(file.path) }
  }

  for edit folder in folders {
    for edit file in folder.files {
      if lost.has(file.path) { file.line = program.entry_line("lost", file.kind, 60) }
    }
  }

  (listing, skipped) = dirlisting.parse_lossy(program.lines(folders).join("\n"), today)
  expect skipped.size == lost.size

  var found = List<Text>()
  Tree(listing).walk((path, node) => {
    if node.entry is not none { found.push(path) }
  })

  expect found.sorted() == files.map(file => file.path).filter(path => not lost.has(path)).sorted()
}

// What's left of a heading, and of the blank line before it.
table Damage    | before: Str           | after: Str {
  no_colon      | "\n./"                | ";"
  line_break    | "\n./"                | ";\nc:"
  no_blank_line | "pub/"                | ":"
  translated    | "\n Verzeichnis von " | ";"
  overwritten   | "\nls: "              | ": Permission denied"
}

test "a heading that can't be read moves no file" (steps: Steps, damages: List<Damage?>) {
  program = each(Program.all)
  folders = draw(steps, program)
  var lines = program.lines(folders[..1])
  for at, folder in folders[1..] {
    printed = program.lines([folder])
    if damages.get(at) is some(some(damage)) {
      lines.push("{damage.before}{folder.path}{damage.after}")
    } else {
      lines.push("\n{printed[0]}")
    }

    lines.extend(printed[1..])
  }

  text = lines.join("\n").replace("\n", each("\n", "\r\n"))
  (listing, _) = dirlisting.parse_lossy(text, today)

  // Each section begins with . and ..
  expect listing.sections.map(section => copy section.entries[2..])
    == folders.map(folder => folder.files.map(file => entry(file.line)))

  is_lost = List.filled_by(folders.size, at => damages.get(at - 1) is some(some(_)))
  expect listing.sections.map(section => section.is_directory_unknown) == is_lost
  if is_lost.has(true) { expect Tree(listing) fails :unknown_directory }
}

// Parts of a heading or a name that a hostile server might send.
table Trick | text: Str {
  name      | "a"
  parent    | ".."
  here      | "."
  slash     | "/"
  backslash | `\`
  drive     | "C:"
  zero      | "\0"
}

type Tricks = List<Trick> where 1 <= it.size <= 4
type Hostile = heading(Tricks) | directory(Tricks) | link(Tricks)
type HostileLines = List<Hostile> where it.size <= 6

fn spell(tricks: [Trick]) -> Text { tricks.map(trick => trick.text).join("") }

test "no path leads out of the root or through a link" (hostile: HostileLines) {
  program = each(Program.gnu, Program.dir)
  var lines: List<Text> = [".:", program.entry_line("first", :file, 0)]
  for line in hostile {
    lines.push(match line {
      :heading(path) => "\n{spell(path)}:"
      :directory(name) => program.entry_line(spell(name), :directory, 0)
      :link(name) => program.entry_line(spell(name), :link, 0)
    })
  }

  tree = Tree(dirlisting.parse_lossy(lines.join("\n"), today).0) catch _ { return }
  expect_safe(tree, program)
}

test "no name that's a path leads out of the root or through a link" (link: Tricks, more: Tricks) {
  program = each(Program.gnu, Program.dir)
  first = program.entry_line(spell(link), :link, 0)
  second = program.entry_line("{each("", "a/", "{spell(link)}/")}{spell(more)}", :directory, 0)
  text = each(second, "{first}\n{second}", "{second}\n{first}")
  tree = Tree(dirlisting.parse(text, today), names_are_paths: true) catch _ { return }
  expect_safe(tree, program)
}

test "whatever root is given, a file is in its own directory, and inside that root" (
  root: Tricks,
  more: Tricks,
) {
  program = each(Program.gnu, Program.dir)
  names_are_paths = each(true, false)
  directory: Text = each(spell(root), "{spell(root)}/{spell(more)}", spell(more))
  text: Text = if names_are_paths {
    program.entry_line("{directory}/file", :file, 0)
  } else {
    "{directory}:\n{program.entry_line("file", :file, 0)}"
  }

  listing = dirlisting.parse(text, today)
  tree = Tree(listing, names_are_paths: names_are_paths, root_path: spell(root)) catch _ { return }
  expect_safe(tree, program)

  var found = List<Text>()
  tree.walk((path, node) => {
    if node.entry is not none { found.push("{tree.root_path}/{path}") }
  })

  expect found.map(path => names_in(path)) == [names_in("{directory}/file")]
}

// This goes by either kind of slash, since a heading can make a listing's paths Windows paths.
fn names_in(path: Str) -> List<Text> {
  path.replace("C:", "C:/").split_in(ascii_set(`/\`)).filter_map(name => {
    if name is "" | "." { none } else { "{name}" }
  })
}

fn expect_safe(tree: Tree, program: Program) {
  tree.walk((path, node) => {
    expect path.split('/').all(name => name is not "" | "." | "..")
    expect not path.has('\0')
    expect not program.is_windows or not (path.has('\\') or path.has(':'))
    expect node.entry?.kind != :link or node.names().is_empty()
  })
}
