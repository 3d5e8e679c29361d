// Builds a tree from a listing that gives each file's whole path as its name, as rsync and tar do.

part of trees

fn Tree.of_paths(section: Section, top: SplitPath, rules: Rules) -> Tree {
  spec layout = Layout.of(top, rules.style)

  claim if succeeds { result.is_safe(rules.style, rules.through_links) }
  claim if succeeds {
    result.holds_paths(section.entries, section.has_bad_lines, layout.top)
  }

  claim if succeeds { result.root_path == top.to_path(rules.style) }

  // A line that couldn't be read may have named a file in any directory.
  is_complete = not section.has_bad_lines
  var tree = Tree {
    root_path: top.to_path(rules.style),
    nodes: [Node { is_listed: true, is_complete }],
  }

  for at, entry in section.entries {
    // The tree has the entries so far, and nothing else.
    invariant tree.holds_paths(section.entries[..at], section.has_bad_lines, layout.top)

    // ls -a lists "..", which is left out as it is under a heading.
    if entry.name != ".." and path_from_root(entry, top, rules) is some(path) {
      tree.add_path(path, entry, is_complete, rules)
    }
  }

  tree
}

// Returns an entry's path without the root's steps, or none if it's the root's own.
fn path_from_root(entry: Entry, top: SplitPath, rules: Rules) -> Str? {
  from entry
  spec steps = Layout.of(top, rules.style).top

  claim if succeeds and result is some(path) {
    steps_of(entry.name) == steps + path.bytes.parts('/')
  }

  claim if succeeds and result is none { names_root(entry.name, steps) }

  path = entry.name.trim_suffix("/").trim_prefix("./")
  if top.anchor.is_empty() and top.names.is_empty() {
    return if path == "." { none } else { path }
  }

  // No root makes a path safe, so none is under an absolute root.
  if path != "." and not path.split('/').all(name => rules.is_safe(name)) {
    fail TreeError.unsafe_name(entry.name)
  }

  if not top.anchor.is_empty() { fail TreeError.outside_root(entry.name) }
  var rest: Str? = path
  for at, step in top.names {
    invariant steps_of(entry.name)
      == steps[..at] + (rest.map(left => left.bytes.parts('/')) else [])

    (name, after) = (rest else fail TreeError.outside_root(entry.name)).cut('/')
    if name != step { fail TreeError.outside_root(entry.name) }
    rest = after
  }

  // tar doesn't follow a link, so as the root it would look like an empty directory.
  if rest is none and entry.kind != :directory { fail TreeError.not_a_directory(entry.name) }
  rest
}

// Puts an entry at a path, adding any directories that are missing on the way to it.
fn Tree.add_path(edit self, path: Str, entry: Entry, is_complete: Bool, rules: Rules) {
  spec route = path.bytes.parts('/')

  proved require @is_safe(rules.style, rules.through_links) and @lists_directories(is_complete)
  claim if succeeds { @is_safe(rules.style, rules.through_links) }
  claim if succeeds { @lists_directories(is_complete) }
  claim if succeeds { @keeps(old self) }
  claim if succeeds {
    any node in @nodes { node.route() == route and node.entry == entry }
  }

  claim if succeeds {
    every at, node in @nodes {
      node.entry is none
        or (at < old @nodes.size and node.entry == (old @nodes)[at].entry)
        or (node.route() == route and node.entry == entry)
    }
  }

  var id = root
  for name in path.split('/') {
    invariant id < @nodes.size and @nodes[id].route() + _rest.remaining() == route
    invariant @is_safe(rules.style, rules.through_links) and @extends(old self)

    if not rules.is_safe(name) { fail TreeError.unsafe_name(entry.name) }
    if @nodes[id].entry is some(parent) and not rules.can_have_children(parent) {
      fail TreeError.not_a_directory(parent.name)
    }

    id = @child(id, name)
  }

  edit node = @nodes[id]
  node.set_entry(prefix: "", entry, rules)
  if entry.kind == :directory {
    node.is_listed = true
    node.is_complete = is_complete
  }
}

// Returns the steps of a listed path, with no ./ in front and no / at the end.
spec fn steps_of(name: Str) -> List<List<u8>> {
  end = if name.ends_with("/") { name.size - 1 } else { name.size }
  start = if end >= 2 and name.starts_with("./") { 2 } else { 0 }
  name.bytes[start..end].parts('/')
}

spec fn names_root(name: Str, top: [[u8]]) -> Bool {
  if top.is_empty() { name is "." | "./" | "./." | "././" } else { steps_of(name) == top }
}

// Says whether the tree has just these entries, apart from the root's and "..", each at what's left
// of its path after the root's steps, which are `top`.
pub spec fn Tree.holds_paths(self, entries: [Entry], has_bad_lines: Bool, top: [[u8]]) -> Bool {
  @lists_directories(is_complete: not has_bad_lines)
    and (every entry in entries {
      entry.name == ".."
        or names_root(entry.name, top)
        or any node in @nodes { node.entry == entry }
    })
    and every node in @nodes {
      if node.entry is some(entry) {
        entries.has(entry) and top + node.route() == steps_of(entry.name)
      }
    }
}

// Says whether just the root and the directories with entries are listed, and all or none of those
// are complete.
spec fn Tree.lists_directories(self, is_complete: Bool) -> Bool {
  every id, node in @nodes {
    node.is_listed == (id == root or node.entry?.kind == :directory)
      and node.is_complete == (node.is_listed and is_complete)
  }
}
