// Walks a tree, and proves that each node is visited once, with its own path.

part of trees

data Pending { step: Step, id: NodeId }

// Visits every node but the root with its path, each directory just before what's inside it.
pub fn Tree.walk<E>(self, visit: fn(Str, Node) fails E) fails E {
  claim before visit_node(_, path, node, _) { path.bytes == joined(node.route()) } except [visit]
  claim before visit_node(id, _, node, _) {
    root < id < @nodes.size and identical(node, @nodes[id])
  } except [visit]

  claim if succeeds {
    every id in 1..@nodes.size { visit_node(id).calls.size == 1 }
  } except [visit]

  var path = "", pending = List<Pending>()
  spec var visited: List<Int> = []
  @node(root).push_children(edit pending, 0)
  proof children_once(@nodes, root, ids_of(pending))
  while pending.pop() is some(next) {
    invariant every item in pending { item.is_waiting(@nodes, path.bytes) }
    invariant every j in 0..pending.size {
      every i in 0..j {
        pending[i].step.parent_path_size <= pending[j].step.parent_path_size
      }
    }

    invariant every id in 1..@nodes.size { visit_node(id).calls.size == visited.count_of(id) }
    invariant are_met_once(@nodes, visited, ids_of(pending))

    spec route = @nodes[next.id].route()
    spec others = pending
    next.step.enter(edit path)
    proof one_more_name(route[..route.size - 1], next.step.name.bytes)
    prove path.bytes == joined(route)
    visit_node(next.id, path, @node(next.id), visit)
    path.push('/')
    prove path.bytes == as_prefix(route)
    prove every item in pending { item.is_waiting(@nodes, path.bytes) }
    @node(next.id).push_children(edit pending, path.size)
    spec inside = ids_of(pending[others.size..])
    prove ids_of(pending) == ids_of(others) + inside
    proof children_once(@nodes, next.id, inside)
    proof one_more_met(@nodes, visited, ids_of(others), next.id, inside)
    spec visited = visited + [next.id]
  }

  prove every id in 1..@nodes.size { visited.count_of(id) == 1 } by {
    all_are_met(@nodes, visited, id)
  }
}

// Claims can name this function's calls, though not a closure's.
fn visit_node<E>(_id: NodeId, path: Str, node: Node, visit: fn(Str, Node) fails E) fails E {
  visit(path, node)
}

fn Node.push_children(self, edit pending: List<Pending>, parent_path_size: Size) {
  from self
  spec kept = (old pending).size

  claim pending.size == kept + @children.size and pending[..kept] == old pending
  claim every at in kept..pending.size {
    pending[at].step.name == @children.key_at(pending.size - 1 - at)
      and pending[at].id == @children.value_at(pending.size - 1 - at)
      and pending[at].step.parent_path_size == parent_path_size
  }

  for at in reverse 0..@children.size {
    pending.push(Pending {
      step: Step { name: @children.key_at(at), parent_path_size },
      id: @children.value_at(at),
    })
  }
}

spec fn Pending.is_waiting(self, nodes: [Node], path: [u8]) -> Bool {
  root < @id < nodes.size and @step.ends(nodes[@id].route(), path)
}

spec fn ids_of(pending: [Pending]) -> List<Int> { pending.map(item => item.id) }

proof fn children_once(nodes: [Node], parent: Int, ids: [Int]) {
  require are_linked(nodes) and 0 <= parent < nodes.size

  spec children = nodes[parent].children

  require ids.size == children.size
  require every at in 0..ids.size { ids[at] == children.value_at(ids.size - 1 - at) }

  claim are_children(nodes, parent, ids)

  prove every id in 1..nodes.size {
    ids.count_of(id) == if nodes[id].place.parent == parent { 1 } else { 0 }
  }
}
