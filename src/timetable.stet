// When each group that has no members is due to end, earliest first.
//
// A PriorityQueue can't remove an entry, so workers that came and went would fill it without limit.
// This is a balanced (AVL) tree that never changes, so a change to the bus only copies one path.
import ./subject { Name }

pub data Ending { due: MonotonicTime, group: Frozen<Name> }

type Node { left: Tree, ending: Ending, right: Tree, height: Size }
  claim is_in_order(@left, @ending, @right)

type Tree = Frozen<Node>?

pub type Timetable { root: Tree = none }

spec fn lists(tree: Tree, ending: Ending) -> Bool {
  top = tree else return false
  top.ending == ending or lists(top.left, ending) or lists(top.right, ending)
}

spec fn is_in_order(left: Tree, middle: Ending, right: Tree) -> Bool {
  every each: Ending {
    (if lists(left, each) { is_before(each, middle) })
      and if lists(right, each) { is_before(middle, each) }
  }
}

pub spec fn Timetable.has(self, ending: Ending) -> Bool {
  opaque
  lists(@root, ending)
}

pub fn Timetable.new() -> Timetable {
  claim every each: Ending { not result.has(each) }

  Timetable {}
}

pub fn Timetable.first(self) -> Ending? {
  claim if result is some(first) { @has(first) }
  claim every each: Ending {
    if @has(each) { result is some(first) and first.due <= each.due }
  }

  first_of(try @root)
}

pub fn Timetable.add(edit self, added: Ending) {
  claim every each: Ending { @has(each) == (each == added or (old self).has(each)) }

  @root = including(@root, added)
}

pub fn Timetable.remove(edit self, removed: Ending) {
  claim every each: Ending { @has(each) == (each != removed and (old self).has(each)) }

  @root = without(@root, removed)
}

fn is_before(a: Ending, b: Ending) -> Bool {
  a.due < b.due or (a.due == b.due and a.group.value < b.group.value)
}

fn height_of(tree: Tree) -> Size { tree?.height else 0 }

fn node(left: Tree, ending: Ending, right: Tree) -> Frozen<Node> {
  proved require is_in_order(left, ending, right)

  Frozen.of(Node { left, ending, right, height: max(height_of(left), height_of(right)) + 1 })
}

// Like `node`, for sides whose heights may differ by two.
fn balanced(left: Tree, ending: Ending, right: Tree) -> Frozen<Node> {
  proved require is_in_order(left, ending, right)
  claim every each: Ending {
    lists(result, each) == (each == ending or lists(left, each) or lists(right, each))
  }

  if left is some(tall) and tall.height > height_of(right) + 1 {
    if tall.right is some(inner) and inner.height > height_of(tall.left) {
      lower = node(tall.left, tall.ending, inner.left)
      return node(lower, inner.ending, node(inner.right, ending, right))
    }

    return node(tall.left, tall.ending, node(tall.right, ending, right))
  }

  if right is some(tall) and tall.height > height_of(left) + 1 {
    if tall.left is some(inner) and inner.height > height_of(tall.right) {
      upper = node(inner.right, tall.ending, tall.right)
      return node(node(left, ending, inner.left), inner.ending, upper)
    }

    return node(node(left, ending, tall.left), tall.ending, tall.right)
  }

  node(left, ending, right)
}

fn first_of(top: Frozen<Node>) -> Ending {
  claim lists(top, result)
  claim every each: Ending {
    if lists(top, each) { each == result or is_before(result, each) }
  }

  first_of(top.left else return top.ending)
}

fn including(tree: Tree, added: Ending) -> Frozen<Node> {
  claim every each: Ending { lists(result, each) == (each == added or lists(tree, each)) }

  top = tree else return node(none, added, none)
  if top.ending == added { return top }
  if is_before(added, top.ending) {
    balanced(including(top.left, added), top.ending, top.right)
  } else {
    balanced(top.left, top.ending, including(top.right, added))
  }
}

fn without(tree: Tree, removed: Ending) -> Tree {
  claim every each: Ending {
    lists(result, each) == (each != removed and lists(tree, each))
  }

  top = try tree
  if top.ending == removed {
    right = top.right else return top.left
    next = first_of(right)

    // allow(may-not-terminate): it goes down the tree, which is balanced.
    balanced(top.left, next, without(right, next))
  } else if is_before(removed, top.ending) {
    balanced(without(top.left, removed), top.ending, top.right)
  } else {
    balanced(top.left, top.ending, without(top.right, removed))
  }
}
