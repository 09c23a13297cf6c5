// Copies that wait in a group, in the order that they were published.
//
// They're kept in a tree that never changes, so a change to the bus only copies one path of it. A
// Table would cost too much in each of many small groups, and wouldn't shrink as it's emptied.
import ./event { QuestionId }
import ./message { Message }

// Adding or removing a copy rebuilds its leaf.
const max_leaf_copies = 32

pub data Held {
  serial: Int,  // counts up with each message or question that's published
  size: Size,   // what it will count for as output
  question: QuestionId?,
  sent: Frozen<Message>,
}

// A leaf only points to its copies, so that a full bus has the memory to rebuild a whole backlog.
type Node = leaf(List<Frozen<Held>>) | branch(Frozen<Backlog>, Frozen<Backlog>)

pub type Backlog {
  node: Node,
  height: Size,
  pub readonly first_serial: Int,
  last_serial: Int,
  pub readonly count: Size,
  pub readonly size: Size,
}
  claim @count == copies_in(@node).size and @count > 0
  claim @size == copies_in(@node).sum(each => each.size)
  claim every each in copies_in(@node) { @first_serial <= each.serial <= @last_serial }
  claim is_in_order(copies_in(@node))

spec fn is_in_order(copies: [Frozen<Held>]) -> Bool {
  every later, each in copies {
    every earlier in 0..later { copies[earlier].serial < each.serial }
  }
}

spec fn copies_in(node: Node) -> [Frozen<Held>] {
  match node {
    :leaf(copies) => copies
    :branch(left, right) => copies_in(left.node) + copies_in(right.node)
  }
}

// Earliest first. A backlog is never empty, so none stands for that.
pub spec fn copies_of(backlog: Frozen<Backlog>?) -> [Frozen<Held>] {
  tree = backlog else return []
  copies_in(tree.node)
}

fn leaf(take copies: List<Frozen<Held>>) -> Frozen<Backlog> {
  require every at in 1..copies.size { copies[at - 1].serial < copies[at].serial }

  Frozen.of(Backlog {
    height: 0,
    first_serial: copies[0].serial,
    last_serial: copies[copies.size - 1].serial,
    count: copies.size,
    size: copies.sum(each => each.size),
    node: :leaf(copies),
  })
}

fn branch(left: Frozen<Backlog>, right: Frozen<Backlog>) -> Frozen<Backlog> {
  require left.last_serial < right.first_serial

  Frozen.of(Backlog {
    height: max(left.height, right.height) + 1,
    first_serial: left.first_serial,
    last_serial: right.last_serial,
    count: left.count + right.count,
    size: left.size + right.size,
    node: :branch(left, right),
  })
}

// Adds up to a leaf's worth of copies, which have to be later than the rest.
pub fn extended(backlog: Frozen<Backlog>?, added: [Frozen<Held>]) -> Frozen<Backlog> {
  claim identical(copies_of(result), copies_of(backlog) + added)

  tree = backlog else return leaf(copy added)
  match tree.node {
    :leaf(copies) => {
      if copies.size + added.size <= max_leaf_copies { return leaf(copies + added) }
    }
    :branch(left, right) => {
      // allow(may-not-terminate): it goes down the tree, which doubles to gain a level.
      grown = extended(right, added)
      if grown.height < tree.height { return branch(left, grown) }
    }
  }

  branch(tree, leaf(copy added))
}

// Returns the earliest copy, and the rest.
pub fn split_first(tree: Frozen<Backlog>) -> (Frozen<Held>, Frozen<Backlog>?) {
  claim identical([result.0] + copies_of(result.1), copies_of(tree))

  match tree.node {
    :leaf(copies) => (copies[0], if copies.size == 1 { none } else { leaf(copies[1..]) })
    :branch(left, right) => {
      (first, rest) = split_first(left)
      (first, joined(rest, right))
    }
  }
}

fn joined(earlier: Frozen<Backlog>?, later: Frozen<Backlog>?) -> Frozen<Backlog>? {
  claim identical(copies_of(result), copies_of(earlier) + copies_of(later))

  left = earlier else return later
  right = later else return left
  branch(left, right)
}

// Leaves out the copies with these serials. What it doesn't change is shared, and not rebuilt.
pub fn without(tree: Frozen<Backlog>, serials: [Int]) -> Frozen<Backlog>? {
  proved require serials.is_sorted()
  claim identical(copies_of(result), copies_of(tree).filter(each => not serials.has(each.serial)))

  if not has_between(serials, tree.first_serial, tree.last_serial) { return tree }
  match tree.node {
    :leaf(copies) => {
      if not copies.any(each => is_among(serials, each.serial)) { return tree }
      kept = not_among(copies, serials)
      if kept.is_empty() { none } else { leaf(kept) }
    }
    :branch(left, right) => {
      (earlier, later) = (without(left, serials), without(right, serials))
      if earlier?.count == left.count and later?.count == right.count { return tree }
      joined(earlier, later)
    }
  }
}

fn not_among(copies: [Frozen<Held>], serials: [Int]) -> List<Frozen<Held>> {
  proved require serials.is_sorted()
  claim identical(result, copies.filter(each => not serials.has(each.serial)))

  var kept = List<Frozen<Held>>()
  for held in copies {
    if not is_among(serials, held.serial) { kept.push(held) }
  }

  kept
}

fn is_among(serials: [Int], serial: Int) -> Bool {
  proved require serials.is_sorted()
  claim result == serials.has(serial)

  has_between(serials, serial, serial)
}

fn has_between(serials: [Int], first: Int, last: Int) -> Bool {
  proved require serials.is_sorted()
  claim result == serials.any(each => first <= each <= last)

  serials.get(serials.partition_point(each => each < first)) is some(next) and next <= last
}

// Numbers the copies of several backlogs, so that they can be sorted without being moved.
pub type Index { leaves: List<Frozen<Backlog>> = [] }

pub fn Index.new() -> Index { Index {} }

// Adds a backlog, and puts the numbers of its copies in `places`.
pub fn Index.add(edit self, tree: Frozen<Backlog>, edit places: List<Int>) {
  match tree.node {
    :leaf(copies) => {
      for at in 0..copies.size { places.push(@leaves.size * max_leaf_copies + at) }
      @leaves.push(tree)
    }
    :branch(left, right) => {
      @add(left, edit places)
      @add(right, edit places)
    }
  }
}

pub fn Index.at(self, place: Int) -> read Frozen<Held> {
  :leaf(copies) = @leaves[place / max_leaf_copies].node else panic("only leaves are listed")
  copies[place % max_leaf_copies]
}

// Makes a backlog of the copies with these numbers.
pub fn Index.gather(self, take places: List<Int>) -> Frozen<Backlog>? {
  places.sort_by_int(place => @at(place).serial)
  var tree: Frozen<Backlog>? = none
  for some_places in places.chunks(max_leaf_copies) {
    tree = extended(tree, some_places.map(place => copy @at(place)))
  }

  tree
}
