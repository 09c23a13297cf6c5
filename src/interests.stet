// Who wants which subjects. This is a tree of the patterns' words, so the time to find a subject's
// subscribers doesn't grow with the number of patterns that don't match it.
import shared_state { KeyQueue, Table, Visitor }
import ./subject { Pattern, Subject }

// A node's key is the words that lead to it, each after a dot. So the pattern `a.*` passes through
// the node `.a`, and ends at `.a.*`.
pub type Interests<S: Key + Copy + Owned> { nodes: Table<Text, Node<S>> = Table() }

type Node<S: Key + Copy + Owned> {
  uses: Size = 0,  // how many subscriptions pass through this node or end at it
  subscribers: KeyQueue<S> = KeyQueue(),
}

pub fn Interests.new<S: Key + Copy + Owned>() -> Interests<S> { Interests {} }

fn Node.visit_tables(edit self, edit visitor: Visitor) { @subscribers.visit(edit visitor) }

pub fn Interests.visit_tables(edit self, edit visitor: Visitor) {
  @nodes.visit_with_rows(edit visitor, Node.visit_tables)
}

pub fn Interests.is_empty(self) -> Bool { @nodes.is_empty() }

pub fn Interests.has(self, pattern: Pattern, subscriber: S) -> Bool {
  @nodes.get(".{pattern}") is some(node) and node.subscribers.has(subscriber)
}

// Does nothing if the subscriber has this pattern already.
pub fn Interests.add(edit self, pattern: Pattern, subscriber: S) {
  if @has(pattern, subscriber) { return }
  var key = ""
  for word in pattern.split('.') {
    key.add(".{word}")
    @nodes.get_or_insert(key, Node {}).uses += 1
  }

  @nodes.at_to_edit(key).subscribers.push_back(subscriber)
}

// Does nothing if the subscriber doesn't have this pattern.
pub fn Interests.remove(edit self, pattern: Pattern, subscriber: S) {
  if not @has(pattern, subscriber) { return }
  @nodes.at_to_edit(".{pattern}").subscribers.remove(subscriber)
  var key = ""
  for word in pattern.split('.') {
    key.add(".{word}")
    edit node = @nodes.at_to_edit(key)
    node.uses -= 1
    if node.uses == 0 { @nodes.remove(key) }
  }
}

// Returns each subscriber that has a pattern which matches, however many of them it has.
pub fn Interests.matching(self, topic: Subject) -> Set<S> {
  var found = Set<S>()
  var reached: List<Text> = [""]  // the nodes that match all the words so far
  for word in topic.split('.') {
    var next = List<Text>()
    for key in reached {
      if @nodes.get("{key}.>") is some(node) { found.extend(node.subscribers.keys()) }
      for child in take ["{key}.{word}", "{key}.*"] {
        if @nodes.has(child) { next.push(child) }
      }
    }

    reached = next
  }

  for key in reached { found.extend(@nodes.at(key).subscribers.keys()) }

  found
}
