// A tree of files, and how to find a node in it. Its parts build, walk and compare trees.

part building, differences, paths, places, verdicts, visits, walking

import ./changes { Reason }
import ./entries { Entry, Style }
import ./listings { Listing, Section }
import ./roots { SplitPath }

// The nodes are in one list, with the root first, so that no depth can overflow the stack.
pub type Tree { pub readonly root_path: Text, nodes: List<Node> }
  claim are_linked(@nodes)

pub type Node {
  // This is none for the root, and for a directory that only a heading or another path mentions.
  pub readonly entry: Entry? = none,

  // Whether the listing shows what's inside. That tells an empty directory from an unread one.
  pub readonly is_listed: Bool = false,

  // Whether it's known to have nothing else inside. It's listed, no reported line counts against
  // it, and it doesn't directly hold a directory that only a heading mentions.
  pub readonly is_complete: Bool = false,

  children: Map<Text, NodeId> = Map(),
  place: ProofOnly<Place> = proof_only(Place {}),
}
  claim every name, _ in @children { is_plain(name.bytes, :unix) }
  claim @is_listed or not @is_complete

type NodeId = Size

const root: NodeId = 0

// Finds a node by its path from the root, such as "docs/a.txt". The root's own path is "".
pub fn Tree.get(self, path: Str) -> read Node? {
  from self
  spec route = without_empty(path.bytes.parts('/'))

  claim if result is some(found) { found.route() == route and @has_node(found) }
  claim every node in @nodes {
    if node.route() == route { result is some(found) and identical(found, node) }
  }

  var id = root
  for name in path.split('/') {
    invariant id < @nodes.size and @nodes[id].route() + without_empty(_rest.remaining()) == route

    prove every other in 0..@nodes.size {
      if (@nodes[id].route() + [name.bytes]).is_prefix_of(@nodes[other].route()) {
        @nodes[id].children.has(name)
      }
    } by {
      leads_through(@nodes, id, name, other)
    }

    if not name.is_empty() { id = try @nodes[id].children.get(name) }
  }

  prove every other in 0..@nodes.size {
    if @nodes[other].route() == route { other == id }
  } by {
    routes_differ(@nodes, id, other)
  }

  @nodes[id]
}

// Returns the names of what's directly inside, in the order that the listing first mentions them.
pub fn Node.names(self) -> List<Text> { @children.keys() }

// `walk` and `compare` are generic, so claims can't take the place of this check there.
fn Tree.node(self, id: NodeId) -> read Node {
  @nodes.get(id) else panic("ids come from Tree.child")
}
