// Says, for claims, what has to be reported for each path when two trees are compared.

part of trees

spec fn Tree.node_at(self, route: [[u8]]) -> Node? {
  opaque
  @nodes[try @nodes.find_where(node => node.route() == route)]
}

// Says whether the deepest node on the way to a path is complete, or can have nothing inside.
spec fn Tree.rules_out(self, route: [[u8]]) -> Bool {
  opaque
  any id in 0..@nodes.size {
    node = @nodes[id]
    @is_deepest(id, route) and (node.is_complete or not node.can_hold(through_links: true))
  }
}

spec fn Tree.is_deepest(self, id: Int, route: [[u8]]) -> Bool {
  0 <= id < @nodes.size and @nodes[id].route().is_prefix_of(route) and every other in @nodes {
    if other.route().is_prefix_of(route) { other.route().size <= @nodes[id].route().size }
  }
}

spec fn is_unchanged(old_tree: Tree, new_tree: Tree, route: [[u8]], shift_minutes: Int) -> Bool {
  opaque
  was = old_tree.node_at(route) else return false
  now = new_tree.node_at(route) else return false
  every reason: Reason {
    not changes.applies(reason, was.entry, now.entry, shift_minutes)
  }
}

spec fn times_due(old_tree: Tree, new_tree: Tree, route: [[u8]], shift_minutes: Int) -> Int {
  if is_unchanged(old_tree, new_tree, route, shift_minutes) { 0 } else { 1 }
}

spec fn is_verdict(
  verdict: Verdict,
  old_tree: Tree,
  new_tree: Tree,
  route: [[u8]],
  shift_minutes: Int,
) -> Bool {
  opaque
  match (old_tree.node_at(route), new_tree.node_at(route)) {
    (none, none) => false
    (none, some(_)) => if old_tree.rules_out(route) {
      verdict == :added
    } else {
      verdict == :unconfirmed
    }
    (some(_), none) => if new_tree.rules_out(route) {
      verdict == :removed
    } else {
      verdict == :unconfirmed
    }
    (some(was), some(now)) => verdict is :changed(reasons)
      and not reasons.is_empty()
      and changes.are_reasons(reasons, was.entry, now.entry, shift_minutes)
  }
}

spec fn Difference.is_right(
  self,
  old_tree: Tree,
  new_tree: Tree,
  route: [[u8]],
  shift_minutes: Int,
) -> Bool {
  not route.is_empty()
    and @path.bytes == joined(route)
    and @old_entry == old_tree.node_at(route)?.entry
    and @new_entry == new_tree.node_at(route)?.entry
    and is_verdict(@verdict, old_tree, new_tree, route, shift_minutes)
}

spec fn is_opposite(verdict: Verdict, other: Verdict) -> Bool {
  match (verdict, other) {
    (:added, :removed) | (:removed, :added) | (:unconfirmed, :unconfirmed) => true
    (:changed(reasons), :changed(others)) => others == reasons.map(changes.opposite)
    else => false
  }
}

// Swapping the trees and negating the shift reports the same paths, with the opposite verdicts.
pub proof fn verdicts_swap(
  old_tree: Tree,
  new_tree: Tree,
  route: [[u8]],
  shift_minutes: Int,
  verdict: Verdict,
  swapped: Verdict,
) {
  claim is_unchanged(old_tree, new_tree, route, shift_minutes)
    == is_unchanged(new_tree, old_tree, route, -shift_minutes)
  claim if is_verdict(verdict, old_tree, new_tree, route, shift_minutes)
      and is_verdict(swapped, new_tree, old_tree, route, -shift_minutes) {
    is_opposite(verdict, swapped)
  }

  if old_tree.node_at(route) is some(was) and new_tree.node_at(route) is some(now) {
    if verdict is :changed(reasons) and swapped is :changed(others) {
      changes.lists_swap(reasons, others, was.entry, now.entry, shift_minutes)
    }
  }
}

spec fn at_node(id: NodeId) -> Nearest { Nearest { id, is_found: true } }

spec fn route_of(
  old_tree: Tree,
  in_old: Nearest,
  new_tree: Tree,
  in_new: Nearest,
) -> List<List<u8>> {
  node = if in_old.is_found { old_tree.nodes.get(in_old.id) } else { new_tree.nodes.get(in_new.id) }
  node?.route() else []
}

spec fn Tree.is_nearest(self, nearest: Nearest, route: [[u8]]) -> Bool {
  @is_deepest(nearest.id, route) and nearest.is_found == (@nodes[nearest.id].route() == route)
}

// Says whether these are the two trees' nearest nodes to one path, which at least one of them has.
spec fn are_nearest(old_tree: Tree, in_old: Nearest, new_tree: Tree, in_new: Nearest) -> Bool {
  route = route_of(old_tree, in_old, new_tree, in_new)
  (in_old.is_found or in_new.is_found)
    and old_tree.is_nearest(in_old, route)
    and new_tree.is_nearest(in_new, route)
}

spec fn Pair.is_under(self, old_tree: Tree, new_tree: Tree, parent: [[u8]]) -> Bool {
  are_nearest(old_tree, @in_old, new_tree, @in_new)
    and route_of(old_tree, @in_old, new_tree, @in_new) == parent + [@step.name.bytes]
}

// Says whether this is a path below the roots, and `path` still begins with its parent's.
spec fn Pair.is_waiting(self, old_tree: Tree, new_tree: Tree, path: [u8]) -> Bool {
  are_nearest(old_tree, @in_old, new_tree, @in_new)
    and @step.ends(route_of(old_tree, @in_old, new_tree, @in_new), path)
}

spec fn Nearest.found_id(self) -> Int {
  if @is_found { @id } else { no_node }
}

spec fn olds(pairs: [Pair]) -> List<Int> { pairs.map(pair => pair.in_old.found_id()) }
spec fn news(pairs: [Pair]) -> List<Int> { pairs.map(pair => pair.in_new.found_id()) }

proof fn nearest_decides(tree: Tree, nearest: Nearest, route: [[u8]]) {
  claim if tree.is_nearest(nearest, route) {
    node = tree.nodes[nearest.id]
    (if nearest.is_found {
      identical(tree.node_at(route), some(node))
    } else {
      tree.node_at(route) is none
    }) and tree.rules_out(route) == (node.is_complete or not node.can_hold(through_links: true))
  }

  if tree.is_nearest(nearest, route) {
    prove every id in 0..tree.nodes.size {
      if tree.is_deepest(id, route) { id == nearest.id }
    } by {
      routes_differ(tree.nodes, id, nearest.id)
    }
  }
}

proof fn steps_to_nearest(tree: Tree, parent: Nearest, route: [[u8]], name: Str) {
  require tree.is_nearest(parent, route)
  claim tree.is_nearest(tree.go_inside(parent, name), route + [name.bytes])

  prove every other in 0..tree.nodes.size {
    if (tree.nodes[parent.id].route() + [name.bytes]).is_prefix_of(tree.nodes[other].route()) {
      tree.nodes[parent.id].children.has(name)
    }
  } by {
    leads_through(tree.nodes, parent.id, name, other)
  }
}

spec fn has_children(nodes: [Node], parent: Nearest, pairs: [Pair]) -> Bool {
  node = nodes.get(parent.id) else return false
  not parent.is_found or every name, _ in node.children {
    any pair in pairs { pair.step.name == name }
  }
}

// `found` has this tree's half of each pair.
proof fn named_once(tree: Tree, parent: Nearest, route: [[u8]], pairs: [Pair], found: [Nearest]) {
  require tree.is_nearest(parent, route) and found.size == pairs.size
  require every at in 0..pairs.size {
    tree.is_nearest(found[at], route + [pairs[at].step.name.bytes])
  }

  require every j in 0..pairs.size {
    every i in 0..j { pairs[i].step.name != pairs[j].step.name }
  }

  require has_children(tree.nodes, parent, pairs)

  spec ids = found.map(nearest => nearest.found_id())

  claim are_children(tree.nodes, parent.found_id(), ids)

  prove every at in 0..pairs.size { found[at] == tree.go_inside(parent, pairs[at].step.name) } by {
    steps_to_nearest(tree, parent, route, pairs[at].step.name)
    routes_differ(tree.nodes, found[at].id, tree.go_inside(parent, pairs[at].step.name).id)
  }

  prove every id in 1..tree.nodes.size {
    ids.count_of(id) == if tree.nodes[id].place.parent == parent.found_id() { 1 } else { 0 }
  } by {
    counted_once(ids, id)
  }
}

proof fn counted_once(ids: [Int], id: Int) {
  require every j in 0..ids.size {
    every i in 0..j { ids[i] != id or ids[j] != id }
  }

  claim ids.count_of(id) == if ids.has(id) { 1 } else { 0 }
}
