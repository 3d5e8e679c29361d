// The books that `walk` and `compare` both keep: the path of what's being visited, and the proof
// that each node is met once.
//
// Each has its own loop. `walk` goes through one tree in its listing's order, and needn't sort or
// look up a name. `compare` goes through two in byte order, and either may lack the path.

part of trees

// The last step of a path that's waiting to be visited.
data Step { name: Str, parent_path_size: Size }

// Cuts `path` back to the parent's, and adds the name. So one text serves a whole tree, where a
// copy for each node would be slow in a deep one.
inline fn Step.enter(self, edit path: Text) {
  claim @parent_path_size <= (old path).size
    and path.bytes == (old path).bytes[..@parent_path_size] + @name.bytes

  if not path.is_boundary(@parent_path_size) { panic("the path begins with its parent's") }
  path.truncate(@parent_path_size)
  path.add(@name)
}

// Says whether this is the last step of a route, and `path` still begins with its parent's path.
spec fn Step.ends(self, route: [[u8]], path: [u8]) -> Bool {
  not route.is_empty()
    and route == route[..route.size - 1] + [@name.bytes]
    and @parent_path_size <= path.size
    and path[..@parent_path_size] == as_prefix(route[..route.size - 1])
}

spec fn joined(route: [[u8]]) -> [u8] { route.join("/".bytes) }

// Returns what begins the path of everything in a directory.
spec fn as_prefix(route: [[u8]]) -> [u8] {
  opaque
  if route.is_empty() { [] } else { joined(route) + ['/'] }
}

proof fn one_more_name(route: [[u8]], name: [u8]) {
  claim joined(route + [name]) == as_prefix(route) + name
  claim as_prefix(route + [name]) == joined(route + [name]) + ['/']
}

// Stands for the id of a path that a tree doesn't have.
const no_node = -1

// Says whether each node is done or pending once if its parent is done, and else never.
spec fn are_met_once(nodes: [Node], done: [Int], pending: [Int]) -> Bool {
  every id in 1..nodes.size {
    parent = nodes[id].place.parent
    done.count_of(id) + pending.count_of(id)
      == if parent == root or (0 < parent < id and done.count_of(parent) > 0) { 1 } else { 0 }
  }
}

// Says whether each of a node's children is among these once, and no other node is.
spec fn are_children(nodes: [Node], parent: Int, ids: [Int]) -> Bool {
  every id in 1..nodes.size {
    ids.count_of(id) == if nodes[id].place.parent == parent { 1 } else { 0 }
  }
}

proof fn one_more_met(nodes: [Node], done: [Int], others: [Int], next: Int, inside: [Int]) {
  require are_linked(nodes) and (next == no_node or root < next < nodes.size)
  require are_met_once(nodes, done, others + [next]) and are_children(nodes, next, inside)
  claim are_met_once(nodes, done + [next], others + inside)
}

proof fn all_are_met(nodes: [Node], done: [Int], id: Int) {
  require are_linked(nodes) and are_met_once(nodes, done, []) and root < id < nodes.size
  decreases id
  claim done.count_of(id) == 1

  if nodes[id].place.parent != root { all_are_met(nodes, done, nodes[id].place.parent) }
}
