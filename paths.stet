// Builds a tree from a listing that gives each file's whole path as its name, as rsync and tar do.

part of trees

fn Tree.of_paths(section: Section, rules: Rules) -> Tree {
  // A line that couldn't be read may have named a file in any directory.
  is_complete = not section.has_bad_lines
  var tree = Tree { root_path: ".", nodes: [Node { is_listed: true, is_complete }] }
  for entry in section.entries {
    path = entry.name.trim_suffix("/").trim_prefix("./")
    if path != "." and entry.name != ".." { tree.add_path(path, entry, is_complete, rules) }
  }

  tree
}

// Puts an entry at a path, adding any directories that are missing on the way to it.
fn Tree.add_path(edit self, path: Str, entry: Entry, is_complete: Bool, rules: Rules) {
  var id = root
  for name in path.split('/') {
    if not rules.is_safe(name) { fail TreeError.unsafe_name(entry.name) }
    if @nodes[id].entry is some(parent) and not rules.can_have_children(parent) {
      fail TreeError.not_a_directory(parent.name)
    }

    id = @child(id, name)
  }

  edit node = @nodes[id]
  node.set_entry(prefix: "", entry, rules)
  if entry.kind == :directory {
    node.is_listed = true
    node.is_complete = is_complete
  }
}
