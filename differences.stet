// Says what differs between two trees.

part of trees

// An entry is none if its tree doesn't have the path, or has no line for it.
pub data Difference { path: Text, verdict: Verdict, old_entry: Entry?, new_entry: Entry? }

// A path in one tree only is :unconfirmed if the other listing doesn't show that it isn't there.
pub type Verdict = added | removed | unconfirmed | changed(List<Reason>)

// The deepest node that a tree has on the way to a path, which is the path's own if `is_found`.
data Nearest { id: NodeId, is_found: Bool }

// A path that at least one of the trees has.
data Pair { step: Step, in_old: Nearest, in_new: Nearest }

// Visits each difference between this tree and a newer one. Each directory comes just before what's
// inside it, and names within it are in byte order. `shift_minutes` is how far the new listing's
// clock is ahead of the old one's, for times that don't both show an offset.
//
// It returns no list, since the paths under one hostile heading could add up to terabytes.
pub fn Tree.compare<E>(self, new_tree: Tree, visit: fn(Difference) fails E, shift_minutes: Int = 0)
    fails E {
  claim before visit_difference(in_old, in_new, difference, _) {
    route = route_of(self, in_old, new_tree, in_new)
    are_nearest(self, in_old, new_tree, in_new)
      and difference.is_right(self, new_tree, route, shift_minutes)
  } except [visit]

  // Each path of either tree is visited once, unless it hasn't changed.
  claim if succeeds {
    every id in 1..@nodes.size {
      visit_difference(_in_old: at_node(id)).calls.size
        == times_due(self, new_tree, @nodes[id].route(), shift_minutes)
    }
  } except [visit]

  claim if succeeds {
    every id in 1..new_tree.nodes.size {
      visit_difference(_in_new: at_node(id)).calls.size
        == times_due(self, new_tree, new_tree.nodes[id].route(), shift_minutes)
    }
  } except [visit]

  top = Nearest { id: root, is_found: true }
  var path = "", pending = pairs_inside(self, top, new_tree, top, 0)
  spec var old_done: List<Int> = []
  spec var new_done: List<Int> = []
  while pending.pop() is some(pair) {
    invariant every item in pending { item.is_waiting(self, new_tree, path.bytes) }
    invariant every j in 0..pending.size {
      every i in 0..j {
        pending[i].step.parent_path_size <= pending[j].step.parent_path_size
      }
    }

    invariant are_met_once(@nodes, old_done, olds(pending))
    invariant are_met_once(new_tree.nodes, new_done, news(pending))
    invariant every id in 1..@nodes.size {
      visit_difference(_in_old: at_node(id)).calls.size
        == if times_due(self, new_tree, @nodes[id].route(), shift_minutes) == 0 {
          0
        } else {
          old_done.count_of(id)
        }
    }

    invariant every id in 1..new_tree.nodes.size {
      visit_difference(_in_new: at_node(id)).calls.size
        == if times_due(self, new_tree, new_tree.nodes[id].route(), shift_minutes) == 0 {
          0
        } else {
          new_done.count_of(id)
        }
    }

    spec route = route_of(self, pair.in_old, new_tree, pair.in_new)
    spec others = pending
    pair.step.enter(edit path)
    proof one_more_name(route[..route.size - 1], pair.step.name.bytes)
    prove path.bytes == joined(route)
    if judge(self, pair.in_old, new_tree, pair.in_new, shift_minutes) is some(verdict) {
      proof nearest_decides(self, pair.in_old, route)
      proof nearest_decides(new_tree, pair.in_new, route)

      // The path is lent and taken back, as a copy for each would be slow in a deep tree.
      difference = Difference {
        path: replace(edit path, ""),
        verdict,
        old_entry: @entry_at(pair.in_old),
        new_entry: new_tree.entry_at(pair.in_new),
      }

      visit_difference(pair.in_old, pair.in_new, difference, visit)
      path = take difference.path
    }

    path.push('/')
    prove path.bytes == as_prefix(route)
    prove every item in pending { item.is_waiting(self, new_tree, path.bytes) }
    inside = pairs_inside(self, pair.in_old, new_tree, pair.in_new, path.size)
    proof one_more_met(@nodes, old_done, olds(others), pair.in_old.found_id(), olds(inside))
    proof one_more_met(new_tree.nodes, new_done, news(others), pair.in_new.found_id(), news(inside))
    pending.append(inside)
    spec old_done = old_done + [pair.in_old.found_id()]
    spec new_done = new_done + [pair.in_new.found_id()]
  }

  prove every id in 1..@nodes.size { old_done.count_of(id) == 1 } by {
    all_are_met(@nodes, old_done, id)
  }

  prove every id in 1..new_tree.nodes.size { new_done.count_of(id) == 1 } by {
    all_are_met(new_tree.nodes, new_done, id)
  }
}

// Claims can name this function's calls, though not a closure's.
fn visit_difference<E>(
  _in_old: Nearest,
  _in_new: Nearest,
  difference: Difference,
  visit: fn(Difference) fails E,
) fails E {
  visit(difference)
}

// Returns none if the path hasn't changed.
fn judge(
  old_tree: Tree,
  in_old: Nearest,
  new_tree: Tree,
  in_new: Nearest,
  shift_minutes: Int,
) -> Verdict? {
  spec route = route_of(old_tree, in_old, new_tree, in_new)

  claim if are_nearest(old_tree, in_old, new_tree, in_new) {
    (result is none) == is_unchanged(old_tree, new_tree, route, shift_minutes)
  }

  claim if are_nearest(old_tree, in_old, new_tree, in_new) and result is some(verdict) {
    is_verdict(verdict, old_tree, new_tree, route, shift_minutes)
  }

  proof nearest_decides(old_tree, in_old, route)
  proof nearest_decides(new_tree, in_new, route)
  was = old_tree.node(in_old.id)
  now = new_tree.node(in_new.id)
  if not in_old.is_found {
    return if was.shows_all_inside() { :added } else { :unconfirmed }
  }

  if not in_new.is_found {
    return if now.shows_all_inside() { :removed } else { :unconfirmed }
  }

  reasons = changes.reasons(was.entry, now.entry, shift_minutes)
  if reasons.is_empty() { none } else { :changed(reasons) }
}

fn Node.shows_all_inside(self) -> Bool { @is_complete or not changes.may_hold_files(@entry) }

fn Tree.entry_at(self, nearest: Nearest) -> Entry? {
  if nearest.is_found { @node(nearest.id).entry } else { none }
}

// Returns what either tree has directly inside a path, with the last name first.
fn pairs_inside(
  old_tree: Tree,
  in_old: Nearest,
  new_tree: Tree,
  in_new: Nearest,
  parent_path_size: Size,
) -> List<Pair> {
  from old_tree, new_tree
  spec route = route_of(old_tree, in_old, new_tree, in_new)

  proved require are_nearest(old_tree, in_old, new_tree, in_new)
  claim every pair in result {
    pair.is_under(old_tree, new_tree, route) and pair.step.parent_path_size == parent_path_size
  }

  claim are_children(old_tree.nodes, in_old.found_id(), olds(result))
  claim are_children(new_tree.nodes, in_new.found_id(), news(result))

  var pairs = List<Pair>()
  if in_old.is_found {
    children = old_tree.node(in_old.id).children
    for at in 0..children.size {
      invariant every pair in pairs {
        pair.is_under(old_tree, new_tree, route) and pair.step.parent_path_size == parent_path_size
      }

      invariant pairs.size == at and every i in 0..at { pairs[i].step.name == children.key_at(i) }

      name = children.key_at(at)
      proof steps_to_nearest(old_tree, in_old, route, name)
      proof steps_to_nearest(new_tree, in_new, route, name)
      found = Nearest { id: children.value_at(at), is_found: true }
      pairs.push(Pair {
        step: Step { name, parent_path_size },
        in_old: found,
        in_new: new_tree.go_inside(in_new, name),
      })
    }
  }

  if in_new.is_found {
    children = new_tree.node(in_new.id).children
    for at in 0..children.size {
      invariant every pair in pairs {
        pair.is_under(old_tree, new_tree, route) and pair.step.parent_path_size == parent_path_size
      }

      invariant every j in 0..pairs.size {
        every i in 0..j { pairs[i].step.name != pairs[j].step.name }
      }

      invariant every pair in pairs {
        old_tree.go_inside(in_old, pair.step.name).is_found
          or any i in 0..at { pair.step.name == children.key_at(i) }
      }

      invariant has_children(old_tree.nodes, in_old, pairs)
      invariant every i in 0..at {
        any pair in pairs { pair.step.name == children.key_at(i) }
      }

      name = children.key_at(at)
      proof steps_to_nearest(old_tree, in_old, route, name)
      proof steps_to_nearest(new_tree, in_new, route, name)
      other = old_tree.go_inside(in_old, name)
      if other.is_found { continue }
      found = Nearest { id: children.value_at(at), is_found: true }
      pairs.push(Pair { step: Step { name, parent_path_size }, in_old: other, in_new: found })
    }
  }

  pairs.sort_with((a, b) => a.step.name > b.step.name)
  proof named_once(old_tree, in_old, route, pairs, pairs.map(pair => pair.in_old))
  proof named_once(new_tree, in_new, route, pairs, pairs.map(pair => pair.in_new))
  pairs
}

// Goes from a path to a name inside it.
fn Tree.go_inside(self, parent: Nearest, name: Str) -> Nearest {
  if parent.is_found and @node(parent.id).children.get(name) is some(id) {
    return Nearest { id, is_found: true }
  }

  Nearest { id: parent.id, is_found: false }
}
