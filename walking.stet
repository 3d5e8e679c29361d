// Walks a tree, and proves that each node is visited once, with its own path.

part of trees

data Pending { name: Str, id: NodeId, parent_path_size: Size }

// Visits every node but the root with its path, each directory just before what's inside it.
pub fn Tree.walk<E>(self, visit: fn(Str, Node) fails E) fails E {
  claim before visit_node(_, path, node, _) { path.bytes == joined(node.route()) } except [visit]
  claim before visit_node(id, _, node, _) {
    root < id < @nodes.size and identical(node, @nodes[id])
  } except [visit]

  claim if succeeds {
    every id in 1..@nodes.size { visit_node(id).calls.size == 1 }
  } except [visit]

  var path = "", pending = List<Pending>()
  spec var visited: List<Int> = []
  @node(root).push_children(edit pending, 0)
  proof children_once(@nodes, root, [], pending)
  while pending.pop() is some(next) {
    invariant every item in pending { item.is_waiting(@nodes, path.bytes) }
    invariant every j in 0..pending.size {
      every i in 0..j { pending[i].parent_path_size <= pending[j].parent_path_size }
    }

    invariant every id in 1..@nodes.size { visit_node(id).calls.size == visited.count_of(id) }
    invariant are_met_once(@nodes, visited, pending)

    if not path.is_boundary(next.parent_path_size) { panic("the path begins with its parent's") }
    spec parent = @nodes[@nodes[next.id].place.parent]
    spec before = path.bytes
    spec others = pending
    path.truncate(next.parent_path_size)
    prove path.bytes == before[..next.parent_path_size]
    path.add(next.name)
    proof one_more_name(parent.route(), next.name.bytes)
    prove path.bytes == joined(@nodes[next.id].route())
    visit_node(next.id, path, @node(next.id), visit)
    path.push('/')
    prove path.bytes == as_prefix(@nodes[next.id].route())
    prove every item in pending { item.is_waiting(@nodes, path.bytes) }
    @node(next.id).push_children(edit pending, path.size)
    proof children_once(@nodes, next.id, others, pending)
    proof one_more_visit(@nodes, visited, others, next, pending)
    spec visited = visited + [next.id]
  }

  prove every id in 1..@nodes.size { visited.count_of(id) == 1 } by {
    all_are_visited(@nodes, visited, id)
  }
}

// Claims can name this function's calls, though not a closure's.
fn visit_node<E>(_id: NodeId, path: Str, node: Node, visit: fn(Str, Node) fails E) fails E {
  visit(path, node)
}

fn Node.push_children(self, edit pending: List<Pending>, parent_path_size: Size) {
  from self
  spec kept = (old pending).size

  claim pending.size == kept + @children.size and pending[..kept] == old pending
  claim every at in kept..pending.size {
    pending[at].name == @children.key_at(pending.size - 1 - at)
      and pending[at].id == @children.value_at(pending.size - 1 - at)
      and pending[at].parent_path_size == parent_path_size
  }

  for at in reverse 0..@children.size {
    pending.push(Pending {
      name: @children.key_at(at),
      id: @children.value_at(at),
      parent_path_size,
    })
  }
}

spec fn joined(route: [[u8]]) -> [u8] { route.join("/".bytes) }

// Returns what begins the path of everything in a directory.
spec fn as_prefix(route: [[u8]]) -> [u8] {
  opaque
  if route.is_empty() { [] } else { joined(route) + ['/'] }
}

proof fn one_more_name(route: [[u8]], name: [u8]) {
  claim joined(route + [name]) == as_prefix(route) + name
  claim as_prefix(route + [name]) == joined(route + [name]) + ['/']
}

// Says whether this is a node below the root, and `path` still begins with its parent's path.
spec fn Pending.is_waiting(self, nodes: [Node], path: [u8]) -> Bool {
  node = nodes.get(@id) else return false
  parent = nodes.get(node.place.parent) else return false
  @id > root
    and node.route() == parent.route() + [@name.bytes]
    and @parent_path_size <= path.size
    and path[..@parent_path_size] == as_prefix(parent.route())
}

spec fn times_pending(pending: [Pending], id: Int) -> Int { pending.count(item => item.id == id) }

// Says whether each node is visited or pending once if its parent has been visited, and else never.
spec fn are_met_once(nodes: [Node], visited: [Int], pending: [Pending]) -> Bool {
  every id in 1..nodes.size {
    parent = nodes[id].place.parent
    visited.count_of(id) + times_pending(pending, id)
      == if parent == root or visited.count_of(parent) > 0 { 1 } else { 0 }
  }
}

spec fn adds_children(nodes: [Node], parent: Int, before: [Pending], after: [Pending]) -> Bool {
  every id in 1..nodes.size {
    times_pending(after, id)
      == times_pending(before, id) + if nodes[id].place.parent == parent { 1 } else { 0 }
  }
}

proof fn children_once(nodes: [Node], parent: Int, before: [Pending], after: [Pending]) {
  require are_linked(nodes) and 0 <= parent < nodes.size

  spec children = nodes[parent].children

  require after.size == before.size + children.size and after[..before.size] == before
  require every at in before.size..after.size {
    after[at].id == children.value_at(after.size - 1 - at)
  }

  claim adds_children(nodes, parent, before, after)

  added = after[before.size..]

  prove every id in 1..nodes.size {
    times_pending(added, id) == if nodes[id].place.parent == parent { 1 } else { 0 }
  } by {
    pending_once(added, id)
  }
}

proof fn pending_once(pending: [Pending], id: Int) {
  require every j in 0..pending.size {
    every i in 0..j { pending[i].id != pending[j].id }
  }

  claim times_pending(pending, id) == if any item in pending { item.id == id } { 1 } else { 0 }
}

proof fn one_more_visit(
  nodes: [Node],
  visited: [Int],
  others: [Pending],
  next: Pending,
  pending: [Pending],
) {
  require root < next.id < nodes.size and are_met_once(nodes, visited, others + [next])
  require adds_children(nodes, next.id, others, pending)
  claim are_met_once(nodes, visited + [next.id], pending)
}

proof fn all_are_visited(nodes: [Node], visited: [Int], id: Int) {
  require are_linked(nodes) and are_met_once(nodes, visited, []) and root < id < nodes.size
  decreases id
  claim visited.count_of(id) == 1

  if nodes[id].place.parent != root { all_are_visited(nodes, visited, nodes[id].place.parent) }
}
