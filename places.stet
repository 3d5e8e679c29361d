// Says, for claims, where each node of a tree is.

part of trees

// The names that lead down to a node from the root, and the node that holds it.
spec data Place { names: List<List<u8>> = [], parent: Int = 0 }

// Says whether the children of each node, and only they, have their place directly under it.
spec fn are_linked(nodes: [Node]) -> Bool {
  nodes.size > 0
    and nodes[root].place.names.is_empty()
    and (every id in 0..nodes.size {
      every name, child in nodes[id].children {
        id < child < nodes.size
          and nodes[child].place.parent == id
          and nodes[child].place.names == nodes[id].place.names + [name.bytes]
      }
    })
    and every id in 1..nodes.size {
      parent = nodes[id].place.parent
      0 <= parent < id and any _, child in nodes[parent].children { child == id }
    }
}

// Returns the names that lead down to this node from the root.
pub spec fn Node.route(self) -> List<List<u8>> { @place.names }

// Says whether nothing has changed but that there may be new nodes, which have no entry.
spec fn Tree.extends(self, before: Tree) -> Bool {
  @root_path == before.root_path
    and @nodes.size >= before.nodes.size
    and every id in 0..@nodes.size {
      if id < before.nodes.size {
        @nodes[id].route() == before.nodes[id].route()
          and @nodes[id].entry == before.nodes[id].entry
          and @nodes[id].is_listed == before.nodes[id].is_listed
      } else {
        @nodes[id].entry is none and not @nodes[id].is_listed and @nodes[id].children.is_empty()
      }
    }
}

pub spec fn Tree.has_node(self, node: Node) -> Bool {
  any own in @nodes { identical(own, node) }
}

spec fn without_empty(names: [[u8]]) -> List<List<u8>> { names.filter(name => name.size > 0) }

// No two nodes are in the same place.
proof fn routes_differ(nodes: [Node], a: Int, b: Int) {
  require are_linked(nodes) and 0 <= a < nodes.size and 0 <= b < nodes.size
  decreases a
  claim if nodes[a].route() == nodes[b].route() { a == b }

  if a > 0 and b > 0 and nodes[a].route() == nodes[b].route() {
    route = nodes[a].route()
    prove nodes[nodes[a].place.parent].route() == route[..route.size - 1]
    prove nodes[nodes[b].place.parent].route() == route[..route.size - 1]
    routes_differ(nodes, nodes[a].place.parent, nodes[b].place.parent)
  }
}

// A node that's further down can be reached by following its route.
proof fn leads_through(nodes: [Node], id: Int, name: Str, below: Int) {
  require are_linked(nodes) and 0 <= id < nodes.size and 0 <= below < nodes.size
  decreases below
  claim if (nodes[id].route() + [name.bytes]).is_prefix_of(nodes[below].route()) {
    nodes[id].children.has(name)
  }

  if below > 0 {
    parent = nodes[below].place.parent
    leads_through(nodes, id, name, parent)
    routes_differ(nodes, id, parent)
  }
}
