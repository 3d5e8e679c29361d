// Draws two folders and the damage to their listings, and works out their differences path by path.

import dirlisting { Difference, Reason, Tree, Verdict }
import ./helpers { differences, directory_line, entry, file_line, known_tree, link_line }

// These are in byte order. As whole paths, "a.b" would come before "a/a".
const names: List<Text> = ["B", "a", "a.b"]

type Shape = file | later_file | pipe | link | directory

// What became of a directory's or a link's section.
type Fate = listed | unlisted | has_message | lost_heading

type NameIndex = Int where 0 <= it <= 2
data Step { parent: u8, name: NameIndex, shape: Shape, is_unreadable: Bool, fate: Fate }
type Steps = List<Step> where it.size <= 12

data File { route: List<Text>, shape: Shape, is_unreadable: Bool, fate: Fate }

fn File.can_hold(self) -> Bool { @shape is :link | :directory }
fn File.has_heading(self) -> Bool { @can_hold() and @fate is :listed | :has_message }

fn File.is_in(self, folder: File) -> Bool {
  @route.size == folder.route.size + 1 and @route.starts_with(folder.route)
}

fn File.line(self) -> Text { @line_named(@route.last() else ".") }

fn File.line_named(self, name: Str) -> Text {
  if @is_unreadable { return "-????????? ? ? ? ? ? {name}" }
  match @shape {
    :file => file_line(name)
    :later_file => file_line(name).replace("12:00", "12:01")
    :pipe => "prw-r--r-- 1 ann staff 0 Jan  5 12:00 {name}"
    :link => link_line("{name} -> x")
    :directory => directory_line(name)
  }
}

// The root comes first, and each file after its parent.
fn draw(steps: [Step]) -> List<File> {
  var files: List<File> = [
    File { route: [], shape: :directory, is_unreadable: false, fate: :listed },
  ]
  for step in steps {
    folders = files.filter(file => file.can_hold())
    route = folders[Int(step.parent) % folders.size].route + [names[step.name]]
    if files.any(file => file.route == route) { continue }
    files.push(File {
      route,
      shape: step.shape,
      is_unreadable: step.is_unreadable,
      fate: step.fate,
    })
  }

  files
}

// A tree, with what's known of each path from drawing it. The line is none if it wasn't read.
// `path_line` is the same line as it was listed, if its name was a path.
data Known { line: Text? = none, path_line: Text? = none, is_complete: Bool = false }
type Listed { tree: Tree, known: Map<List<Text>, Known> }

fn list(files: [File]) -> Listed {
  var lines = List<Text>(), known = Map<List<Text>, Known>(), last_heading = List<Text>()
  for folder in files.filter(file => file.can_hold() and file.fate != :unlisted) {
    inside = files.filter(file => file.is_in(folder))
    lines.push("\n./{folder.route.join("/")}{if folder.has_heading() { ":" } else { "" }}")
    for file in inside { lines.push(file.line()) }
    if folder.fate == :has_message { lines.push("ls: x: Permission denied") }
    if not folder.has_heading() {
      known.get_or_insert(last_heading, Known {}).is_complete = false
      continue
    }

    last_heading = folder.route
    for size in 0..folder.route.size {
      _ = known.get_or_insert(copy folder.route[..size], Known {})
    }

    known.get_or_insert(folder.route, Known {}).is_complete =
      folder.fate == :listed and inside.all(file => not file.is_unreadable)
    for file in inside {
      if not file.is_unreadable { known[file.route] = Known { line: file.line() } }
    }
  }

  for route in known.keys() {
    if not route.is_empty() and known.get(route)?.line is none {
      known.get_or_insert(copy route[..route.size - 1], Known {}).is_complete = false
    }
  }

  Listed { tree: known_tree(lines, through_links: true), known }
}

table Tool       | before: Str | after_directory: Str | is_backward: Bool {
  rsync          | ""          | ""                   | false
  tar            | "./"        | "/"                  | false
  contents_first | "./"        | ""                   | true
}

// Here an :unlisted directory or link has no line of its own, if another path mentions it.
fn list_paths(files: [File], tool: Tool) -> Listed {
  shown = files.filter(file => file.fate != :unlisted or not files.any(other => other.is_in(file)))
  is_intact = shown.all(file => not file.is_unreadable and file.fate != :has_message)
  var lines = List<Text>(), known = Map<List<Text>, Known>()
  for file in files { known[file.route] = Known {} }
  for file in shown {
    ending = if file.shape == :directory { tool.after_directory } else { "" }
    path = if file.route.is_empty() { "." } else { "{tool.before}{file.route.join("/")}" }
    path_line = file.line_named("{path}{ending}")
    lines.push(path_line)
    if file.fate == :has_message { lines.push("tar: x: Cannot open: Permission denied") }
    known[file.route] = Known {
      line: if file.is_unreadable { none } else { file.line() },
      path_line,
      is_complete: file.shape == :directory and is_intact,
    }
  }

  // A path is only known if it's on the way to some line that could be read.
  known.retain(
    (route, _) => shown.any(file => not file.is_unreadable and file.route.starts_with(route))
  )
  if tool.is_backward { lines.reverse() }
  Listed { tree: known_tree(lines, through_links: true, names_are_paths: true), known }
}

// ls -lR * gives its top no heading, and the directories in its top no lines. It follows no link.
// Here an :unlisted directory couldn't be opened.
fn star_lines(files: [File], has_messages: Bool) -> List<Text> {
  loose = files.filter(file => file.route.size == 1 and file.shape != :directory)
  var lines = loose.map(file => file.line())
  for folder in files[1..].filter(file => file.shape == :directory) {
    if files.any(file => file.shape == :link and folder.route.starts_with(file.route)) { continue }
    path = folder.route.join("/")
    if folder.fate != :unlisted {
      lines.push("\n{path}{if folder.has_heading() { ":" } else { "" }}")
      for file in files.filter(file => file.is_in(folder)) { lines.push(file.line()) }
    }

    if has_messages and folder.fate is :unlisted | :has_message {
      lines.push("ls: cannot open directory '{path}': Permission denied")
    }
  }

  lines
}

// Lists the files under headings, and by paths as each tool would.
fn list_each_way(files: [File]) -> Listed {
  if each(true, false) { list(files) } else { list_paths(files, each(Tool.all)) }
}

fn undamaged(steps: [Step]) -> List<Step> {
  steps.map(step => Step { ..step, is_unreadable: false, fate: :listed })
}

fn Known.letter(self) -> u8? { (try @line).bytes[0] }
fn Known.can_hold(self) -> Bool { @letter() is none | some('d' | 'l') }

fn Listed.rules_out(self, route: [Text]) -> Bool {
  for size in reverse 0..route.size {
    if @known.get(route[..size]) is some(node) { return node.is_complete or not node.can_hold() }
  }

  false
}

fn verdict_for(was: Listed, now: Listed, route: [Text]) -> Verdict? {
  first = was.known.get(route) else return if was.rules_out(route) { :added } else { :unconfirmed }
  second = now.known.get(route)
    else return if now.rules_out(route) { :removed } else { :unconfirmed }
  if first.line is some(old_line) and second.line is some(new_line) {
    if first.letter() != second.letter() { return :changed([:kind]) }
    if old_line == new_line { return none }
    return :changed([if old_line < new_line { :newer } else { :older }])
  }

  if first.can_hold() and second.can_hold() { none } else { :changed([:kind]) }
}

fn Listed.entry_at(self, route: [Text]) -> dirlisting.Entry? {
  known = try @known.get(route)
  line = try known.line
  entry(known.path_line else line)
}

test "the differences are those that each path has, in order" (old_steps: Steps, new_steps: Steps) {
  was = list(draw(old_steps))
  now = list_each_way(draw(each(new_steps, new_steps + old_steps, undamaged(new_steps))))
  routes = Set.of(was.known.keys() + now.known.keys()).keys().sorted()
  expect differences(was.tree, now.tree) == routes[1..].filter_map(route => {
    Difference {
      path: route.join("/"),
      verdict: try verdict_for(was, now, route),
      old_entry: was.entry_at(route),
      new_entry: now.entry_at(route),
    }
  })
}

test "however a listing is damaged, what's there isn't called added or removed" (
  old_steps: Steps,
  new_steps: Steps,
) {
  was = draw(old_steps)
  now = draw(each(new_steps, undamaged(old_steps)))
  for found in differences(list_each_way(was).tree, list(now).tree) {
    expect found.verdict != :added or was.all(file => file.route.join("/") != found.path)
    expect found.verdict != :removed or now.all(file => file.route.join("/") != found.path)
  }
}

test "whatever ls -lR * can't read, what's there isn't called added or removed" (steps: Steps) {
  files = draw(steps)
  has_messages = each(true, false)
  var lines = star_lines(files, has_messages)

  // With no message and no heading, nothing would show that the top has any directories.
  if not has_messages { lines.push("\nother:") }

  // A lost heading that comes before any entry is a limit that README.md lists.
  if files.any(file => file.fate == :lost_heading) or each(true, false) {
    lines.insert(0, file_line("loose"))
  }

  star = known_tree(lines, root_path: ".")
  whole = list(draw(undamaged(steps))).tree
  expect differences(whole, star).all(found => found.verdict != :removed)
  expect differences(star, whole).all(found => found.verdict != :added)
}

test "one folder, listed whole by paths and by headings, has no differences" (steps: Steps) {
  files = draw(undamaged(steps))
  expect differences(list(files).tree, list_paths(files, each(Tool.all)).tree) == []
}

test "an archive of a folder has no differences, given the folder as its root" (steps: Steps) {
  files = draw(undamaged(steps))
  tool = each(Tool.all)

  // The folder's own name turns up inside it too.
  top: List<Text> = each(["a"], ["a", "B"])
  lines = files.map(file => {
    ending = if file.shape == :directory { tool.after_directory } else { "" }
    file.line_named("{tool.before}{(top + file.route).join("/")}{ending}")
  })

  archive = known_tree(
    if tool.is_backward { lines.reversed() } else { lines },
    through_links: true,
    names_are_paths: true,
    root_path: top.join("/"),
  )

  expect differences(list(files).tree, archive) == []
}

table opposite(reason: Reason) -> Reason {
  :newer => :older
  :older => :newer
  else   => reason
}

fn swapped(found: Difference) -> Difference {
  verdict: Verdict = match found.verdict {
    :added => :removed
    :removed => :added
    :unconfirmed => :unconfirmed
    :changed(reasons) => :changed(reasons.map(opposite))
  }

  Difference { path: found.path, verdict, old_entry: found.new_entry, new_entry: found.old_entry }
}

test "swapping the trees swaps the answers" (old_steps: Steps, new_steps: Steps) {
  was = list(draw(old_steps)).tree
  now = list(draw(new_steps + old_steps)).tree
  shift = each(0, 1, -120)
  expect differences(now, was, -shift) == differences(was, now, shift).map(swapped)
  expect differences(was, was) == []
}
