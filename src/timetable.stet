// When each group that has no members is due to end, earliest first.
//
// A PriorityQueue can't remove an entry, so workers that came and went would fill it without limit.
// This is a balanced (AVL) tree that never changes, so a change to the bus only copies one path.
import ./subject { Name }

pub data Ending { due: MonotonicTime, group: Frozen<Name> }

type Node { left: Tree, ending: Ending, right: Tree, height: Size }

type Tree = Frozen<Node>?

pub type Timetable { root: Tree = none }

pub fn Timetable.new() -> Timetable { Timetable {} }

pub fn Timetable.first(self) -> Ending? { first_of(try @root) }

pub fn Timetable.add(edit self, added: Ending) { @root = including(@root, added) }

// Does nothing if there's no such entry.
pub fn Timetable.remove(edit self, removed: Ending) { @root = without(@root, removed) }

fn is_before(a: Ending, b: Ending) -> Bool {
  a.due < b.due or (a.due == b.due and a.group.value < b.group.value)
}

fn height_of(tree: Tree) -> Size { tree?.height else 0 }

fn node(left: Tree, ending: Ending, right: Tree) -> Frozen<Node> {
  Frozen.of(Node { left, ending, right, height: max(height_of(left), height_of(right)) + 1 })
}

// Like `node`, for sides whose heights may differ by two.
fn balanced(left: Tree, ending: Ending, right: Tree) -> Frozen<Node> {
  if left is some(tall) and tall.height > height_of(right) + 1 {
    if tall.right is some(inner) and inner.height > height_of(tall.left) {
      lower = node(tall.left, tall.ending, inner.left)
      return node(lower, inner.ending, node(inner.right, ending, right))
    }

    return node(tall.left, tall.ending, node(tall.right, ending, right))
  }

  if right is some(tall) and tall.height > height_of(left) + 1 {
    if tall.left is some(inner) and inner.height > height_of(tall.right) {
      upper = node(inner.right, tall.ending, tall.right)
      return node(node(left, ending, inner.left), inner.ending, upper)
    }

    return node(node(left, ending, tall.left), tall.ending, tall.right)
  }

  node(left, ending, right)
}

fn first_of(top: Frozen<Node>) -> Ending { first_of(top.left else return top.ending) }

fn including(tree: Tree, added: Ending) -> Frozen<Node> {
  top = tree else return node(none, added, none)
  if is_before(added, top.ending) {
    balanced(including(top.left, added), top.ending, top.right)
  } else {
    balanced(top.left, top.ending, including(top.right, added))
  }
}

fn without(tree: Tree, removed: Ending) -> Tree {
  top = try tree
  if top.ending == removed {
    right = top.right else return top.left
    balanced(top.left, first_of(right), without_first(right))
  } else if is_before(removed, top.ending) {
    balanced(without(top.left, removed), top.ending, top.right)
  } else {
    balanced(top.left, top.ending, without(top.right, removed))
  }
}

fn without_first(top: Frozen<Node>) -> Tree {
  left = top.left else return top.right
  balanced(without_first(left), top.ending, top.right)
}
