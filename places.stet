// Says, for claims, where each node of a tree is.

part of trees

// The names that lead down to a node from the root, and the node that holds it.
spec data Place { names: List<List<u8>> = [], parent: Int = 0 }

// Says whether the children of each node, and only they, have their place directly under it.
spec fn are_linked(nodes: [Node]) -> Bool {
  nodes.size > 0
    and nodes[root].place.names.is_empty()
    and (every id in 0..nodes.size {
      every name, child in nodes[id].children {
        id < child < nodes.size
          and nodes[child].place.parent == id
          and nodes[child].place.names == nodes[id].place.names + [name.bytes]
      }
    })
    and every id in 1..nodes.size {
      parent = nodes[id].place.parent
      0 <= parent < id and any _, child in nodes[parent].children { child == id }
    }
}

// A node's route is the names that lead down to it from the root.
spec fn Node.route(self) -> List<List<u8>> { @place.names }

// How a listing's headings are spelled, and the heading of its top directory.
spec data Layout { style: Style, anchor: List<u8>, top: List<List<u8>> }

spec fn Layout.of(top: SplitPath, style: Style) -> Layout {
  Layout { style, anchor: top.anchor.bytes, top: top.names.map(name => name.bytes) }
}

// Says whether a heading is the top directory's, followed by this route.
spec fn Layout.leads_to(self, heading: [u8], route: [[u8]]) -> Bool {
  roots.anchor_of(heading, @style) == @anchor and roots.names_of(heading, @style) == @top + route
}

// Returns the route of a section's directory. A section with no heading is the root's.
spec fn Layout.directory(self, section: Section) -> List<List<u8>> {
  heading = section.path else return []
  names = roots.names_of(heading.bytes, @style)
  names[min(@top.size, names.size)..]
}

// Says whether every section's directory is marked as listed, and has all of its entries.
spec fn Tree.holds_all(self, sections: [Section], layout: Layout) -> Bool {
  every section in sections { @holds(section, layout) }
}

spec fn Tree.holds(self, section: Section, layout: Layout) -> Bool {
  route = layout.directory(section)
  (if section.path is some(heading) { layout.leads_to(heading.bytes, route) } else { true })
    and (any node in @nodes { node.route() == route and node.is_listed })
    and @has_entries(route, section.entries)
}

// Says whether every section's directory is complete just if no line counts against it, and all
// that's directly inside it has a line.
spec fn Tree.marks_complete(self, sections: [Section], layout: Layout) -> Bool {
  every section in sections {
    any node in @nodes {
      node.route() == layout.directory(section)
        and node.is_complete == (not section.has_bad_lines and @has_lines_inside(node))
    }
  }
}

spec fn Tree.has_lines_inside(self, node: Node) -> Bool {
  every _, child in node.children { @nodes.get(child)?.entry is not none }
}

// Until all the sections are in, only their reported lines count against them.
spec fn Tree.marks_bad_lines(self, section: Section, layout: Layout) -> Bool {
  any node in @nodes {
    node.route() == layout.directory(section)
      and node.is_listed
      and node.is_complete != section.has_bad_lines
  }
}

// Says whether this is `before`, but only still complete if all that's directly inside has a line.
spec fn Node.is_settled(self, before: Node, tree: Tree) -> Bool {
  identical(self, Node {
    ..before,
    is_complete: before.is_complete and tree.has_lines_inside(before),
  })
}

spec fn Tree.has_entries(self, directory: [[u8]], entries: [Entry]) -> Bool {
  every entry in entries {
    entry.name == "." or entry.name == ".." or @has_entry(directory, entry)
  }
}

spec fn Tree.has_entry(self, directory: [[u8]], entry: Entry) -> Bool {
  any node in @nodes {
    node.route() == directory + [entry.name.bytes] and node.entry == entry
  }
}

// Says whether every entry is in a directory that listed it, and only those are marked as listed.
spec fn Tree.holds_only(self, sections: [Section], layout: Layout) -> Bool {
  every node in @nodes {
    (not node.is_listed or any section in sections { node.route() == layout.directory(section) })
      and (node.entry is none
        or any section in sections { node.is_among(layout.directory(section), section.entries) })
  }
}

spec fn Node.is_among(self, directory: [[u8]], entries: [Entry]) -> Bool {
  @entry is some(entry) and entries.has(entry) and @route() == directory + [entry.name.bytes]
}

// Says whether no route has a step that could lead out of the root, by its name or through a link.
spec fn Tree.is_safe(self, style: Style, through_links: Bool) -> Bool {
  @nodes[root].entry is none and every node in @nodes {
    (every name in node.route() { is_plain(name, style) })
      and (node.can_hold(through_links) or (node.children.is_empty() and not node.is_listed))
  }
}

spec fn is_plain(name: [u8], style: Style) -> Bool {
  name.size > 0
    and name != ".".bytes
    and name != "..".bytes
    and not name.has('/')
    and not name.has(0)
    and (style != :windows or not (name.has('\\') or name.has(':')))
}

spec fn Node.can_hold(self, through_links: Bool) -> Bool {
  entry = @entry else return true
  entry.kind == :directory or (through_links and entry.kind == :link)
}

// Says whether no node has moved, or lost its entry or its mark.
spec fn Tree.keeps(self, before: Tree) -> Bool {
  @root_path == before.root_path
    and @nodes.size >= before.nodes.size
    and every id, node in before.nodes {
      @nodes[id].route() == node.route()
        and (node.entry is none or @nodes[id].entry == node.entry)
        and (not node.is_listed
          or (@nodes[id].is_listed and @nodes[id].is_complete == node.is_complete))
    }
}

// Says whether the only new mark is this directory's, and the only new entries are these, in it.
spec fn Tree.adds_only(self, before: Tree, directory: [[u8]], entries: [Entry]) -> Bool {
  every id, node in @nodes {
    is_old = id < before.nodes.size
    (not node.is_listed or (is_old and before.nodes[id].is_listed) or node.route() == directory)
      and (node.entry is none
        or (is_old and before.nodes[id].entry == node.entry)
        or node.is_among(directory, entries))
  }
}

// Says whether nothing has changed but that there may be new nodes, which have no entry.
spec fn Tree.extends(self, before: Tree) -> Bool {
  @root_path == before.root_path
    and @nodes.size >= before.nodes.size
    and every id in 0..@nodes.size {
      if id < before.nodes.size {
        @nodes[id].route() == before.nodes[id].route()
          and @nodes[id].entry == before.nodes[id].entry
          and @nodes[id].is_listed == before.nodes[id].is_listed
          and @nodes[id].is_complete == before.nodes[id].is_complete
      } else {
        @nodes[id].entry is none and not @nodes[id].is_listed
      }
    }
}

spec fn Tree.has_node(self, node: Node) -> Bool {
  any own in @nodes { identical(own, node) }
}

spec fn without_empty(names: [[u8]]) -> List<List<u8>> { names.filter(name => name.size > 0) }

// No two nodes are in the same place.
proof fn routes_differ(nodes: [Node], a: Int, b: Int) {
  require are_linked(nodes) and 0 <= a < nodes.size and 0 <= b < nodes.size
  decreases a
  claim if nodes[a].route() == nodes[b].route() { a == b }

  if a > 0 and b > 0 and nodes[a].route() == nodes[b].route() {
    routes_differ(nodes, nodes[a].place.parent, nodes[b].place.parent)
  }
}

// A node that's further down can be reached by following its route.
proof fn leads_through(nodes: [Node], id: Int, name: Str, below: Int) {
  require are_linked(nodes) and 0 <= id < nodes.size and 0 <= below < nodes.size
  decreases below
  claim if (nodes[id].route() + [name.bytes]).is_prefix_of(nodes[below].route()) {
    nodes[id].children.has(name)
  }

  if below > 0 {
    parent = nodes[below].place.parent
    leads_through(nodes, id, name, parent)
    routes_differ(nodes, id, parent)
  }
}
