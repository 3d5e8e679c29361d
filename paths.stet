// Builds a tree from a listing that gives each file's whole path as its name, as rsync and tar do.

part of trees

fn Tree.of_paths(section: Section, top: SplitPath, rules: Rules) -> Tree {
  spec layout = Layout.of(top, rules.style)

  claim if succeeds { result.is_safe(rules.style, rules.through_links) }
  claim if succeeds {
    result.holds_paths(section.entries, section.has_bad_lines, layout.top)
  }

  claim if succeeds { result.root_path == top.to_path(rules.style) }

  // A line that couldn't be read may have named a file in any directory.
  is_complete = not section.has_bad_lines
  var tree = Tree {
    root_path: top.to_path(rules.style),
    nodes: [Node { is_listed: true, is_complete }],
  }

  // One list serves every entry, to save an allocation for each.
  var path = SplitPath {}
  for at, entry in section.entries {
    // The tree has the entries so far, and nothing else.
    invariant tree.holds_paths(section.entries[..at], section.has_bad_lines, layout.top)

    // ls -a lists "..", which is left out as it is under a heading.
    if entry.name == ".." { continue }
    split_steps(entry.name, edit path.names)
    tree.add_path(entry, path, top, is_complete, rules)
  }

  tree
}

// Puts an entry at what's left of its path after the root's steps. The root's own is left out.
fn Tree.add_path(
  edit self,
  entry: Entry,
  path: SplitPath,
  top: SplitPath,
  is_complete: Bool,
  rules: Rules,
) {
  spec top_steps = Layout.of(top, rules.style).top

  proved require are_steps_of(path.names, entry.name)
  proved require @is_safe(rules.style, rules.through_links) and @lists_directories(is_complete)
  claim if succeeds { @is_safe(rules.style, rules.through_links) }
  claim if succeeds { @lists_directories(is_complete) }
  claim if succeeds { @keeps(old self) }
  claim if succeeds {
    names_root(entry.name, top_steps) or any node in @nodes { node.entry == entry }
  }

  claim if succeeds {
    every at, node in @nodes {
      node.entry is none
        or (at < old @nodes.size and node.entry == (old @nodes)[at].entry)
        or (top_steps + node.route() == steps_of(entry.name) and node.entry == entry)
    }
  }

  safe = rules.safe_start(path.names)
  if safe.size < path.names.size {
    // No root makes a path safe. But with no root to take off, a file on the way is reported first.
    if top == SplitPath {} { _ = @descend(safe, rules) }
    fail TreeError.unsafe_name(entry.name)
  }

  names = path.below(top) else fail TreeError.outside_root(entry.name)
  if names.is_empty() {
    // tar doesn't follow a link, so as the root it would look like an empty directory.
    if entry.kind != :directory and not top.names.is_empty() {
      fail TreeError.not_a_directory(entry.name)
    }

    return
  }

  id = @descend(names, rules)
  edit node = @nodes[id]
  node.set_entry(prefix: "", entry, rules)
  if entry.kind == :directory {
    node.is_listed = true
    node.is_complete = is_complete
  }
}

// Unlike a heading, a path keeps any other "." or empty step, which makes it unsafe.
fn split_steps(name: Str, edit steps: List<Str>) {
  from name
  claim are_steps_of(steps, name)

  steps.clear()
  path = name.trim_suffix("/").trim_prefix("./")
  if path == "." { return }
  for step in path.split('/') {
    invariant steps.map(each => each.bytes) + _rest.remaining() == steps_of(name)

    steps.push(step)
  }
}

spec fn are_steps_of(steps: [Str], name: Str) -> Bool {
  steps.is_empty() == names_root(name, top: [])
    and (steps.is_empty() or steps.map(step => step.bytes) == steps_of(name))
}

// Returns the steps of a listed path, with no ./ in front and no / at the end.
spec fn steps_of(name: Str) -> List<List<u8>> {
  end = if name.ends_with("/") { name.size - 1 } else { name.size }
  start = if end >= 2 and name.starts_with("./") { 2 } else { 0 }
  name.bytes[start..end].parts('/')
}

spec fn names_root(name: Str, top: [[u8]]) -> Bool {
  if top.is_empty() { name is "." | "./" | "./." | "././" } else { steps_of(name) == top }
}

// Says whether the tree has just these entries, apart from the root's and "..", each at what's left
// of its path after the root's steps, which are `top`.
spec fn Tree.holds_paths(self, entries: [Entry], has_bad_lines: Bool, top: [[u8]]) -> Bool {
  @lists_directories(is_complete: not has_bad_lines)
    and (every entry in entries {
      entry.name == ".."
        or names_root(entry.name, top)
        or any node in @nodes { node.entry == entry }
    })
    and every node in @nodes {
      if node.entry is some(entry) {
        entries.has(entry) and top + node.route() == steps_of(entry.name)
      }
    }
}

// Says whether just the root and the directories with entries are listed, and all or none of those
// are complete.
spec fn Tree.lists_directories(self, is_complete: Bool) -> Bool {
  every id, node in @nodes {
    node.is_listed == (id == root or node.entry?.kind == :directory)
      and node.is_complete == (node.is_listed and is_complete)
  }
}
