// Arranges a plan's steps as a tree, in which each is below all the steps that it has to suit.

// Returns each step's parent, given its channel and the earlier steps that it reads. That's the
// latest that it or any of its descendants reads, which makes this the elimination tree of the
// rule's conditions. The first step is the root.
pub fn parents_of(channels: [u32], take needs: List<List<Size>>) -> List<Size> {
  proved require needs.size == channels.size and are_earlier(needs)
  claim result.size == channels.size and is_tree(result)
  claim covers(result, channels, needs, channels.size)

  var parents = List.filled(channels.size, Size(0))
  for at in reverse 1..channels.size {
    invariant is_tree(parents) and are_earlier(needs)

    // However the steps before `at` are arranged, meeting their needs meets those of the rest.
    invariant every tree: List<Size> {
      if ends_like(tree, parents, at) and covers(tree, channels, needs, at) {
        covers(tree, channels, old needs, channels.size)
      }
    }

    // A step reads its latest rival, which in turn reads the one before.
    if channels[..at].find_last_where(channel => channel == channels[at]) is some(rival) {
      needs[at].push(rival)
    }

    parent = needs[at].max() else 0
    hand_up(edit needs[parent], copy needs[at], parent)
    parents[at] = parent
  }

  parents
}

fn hand_up(edit inherited: List<Size>, needs: [Size], parent: Size) {
  claim every step: Size {
    inherited.has(step) == ((old inherited).has(step) or (needs.has(step) and step != parent))
  }

  for need in needs {
    if need != parent { inherited.push_unique(need) }
  }
}

pub fn children_of(parent: Size, parents: [Size]) -> List<Size> {
  claim are_children(result, parent, parents)

  var children = List<Size>()
  for at in 0..parents.size {
    if at > 0 and parents[at] == parent { children.push(at) }
  }

  children
}

// The claims above, and those on plans, are written in terms of these definitions.

pub spec fn is_tree(parents: [Size]) -> Bool {
  every at in 1..parents.size { parents[at] < at }
}

// Whether a step is `top` or one of its descendants.
pub spec fn is_under(parents: [Size], top: Int, step: Int) -> Bool {
  decreases step
  claim if result { top <= step }

  step == top
    or (parents.get(step) is some(parent) and parent < step and is_under(parents, top, parent))
}

// Whether these are all of a step's children, in order.
pub spec fn are_children(children: [Size], parent: Size, parents: [Size]) -> Bool {
  (every at in 1..parents.size {
    if parents[at] == parent { children.has(at) }
  })
    and every place, child in children {
      child > 0
        and parents.get(child) == parent
        and every earlier in 0..place { children[earlier] < child }
    }
}

pub spec fn are_earlier(needs: [List<Size>]) -> Bool {
  every at, read in needs {
    every earlier in read { earlier < at }
  }
}

// Each of the first `count` steps is below those that it needs, and earlier ones on its channel.
pub spec fn covers(parents: [Size], channels: [u32], needs: [List<Size>], count: Int) -> Bool {
  every at in 0..min(count, min(channels.size, needs.size)) {
    every earlier in 0..at {
      if needs[at].has(earlier) or channels[earlier] == channels[at] {
        is_under(parents, earlier, at)
      }
    }
  }
}

spec fn ends_like(tree: [Size], parents: [Size], from: Int) -> Bool {
  tree.size == parents.size and every at, parent in parents { at < from or tree[at] == parent }
}

pub proof fn subtrees_nest(parents: [Size], top: Int, middle: Int, step: Int) {
  require is_under(parents, top, middle), is_under(parents, middle, step)

  about is_under(parents, top, middle), is_under(parents, middle, step)
  claim is_under(parents, top, step)
}

pub proof fn ancestors_are_in_line(parents: [Size], top: Int, middle: Int, step: Int) {
  require top <= middle, is_under(parents, top, step), is_under(parents, middle, step)

  about is_under(parents, top, step), is_under(parents, middle, step)
  claim is_under(parents, top, middle)
}

pub proof fn root_is_over_all(parents: [Size], step: Int) {
  require is_tree(parents), 0 <= step < parents.size

  about is_under(parents, 0, step)
  claim is_under(parents, 0, step)
}

// The child of `top` that a step is under.
pub spec fn branch_to(parents: [Size], top: Int, step: Int) -> Int {
  decreases step
  claim if top != step and is_under(parents, top, step) {
    top < result and parents.get(result) == top and is_under(parents, result, step)
  }

  parent = parents.get(step) else return step
  if parent == top or parent >= step { step } else { branch_to(parents, top, parent) }
}
