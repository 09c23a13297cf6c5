// Who wants which subjects.
//
// Only one pattern of each shape can match a subject. So finding a subject's subscribers takes one
// lookup for each shape that's in use, however many patterns there are. A tree of words would do
// too, but with a row for each word it's too costly to remove a large client in one change.
import shared_state { KeyQueue, Table, Visitor }
import ./subject { Pattern, Subject }

pub type Interests<S: Key + Copy + Owned> {
  subscribers: Table<Text, KeyQueue<S>> = Table(),  // by pattern
  shapes: Table<Shape, Size> = Table(),             // how many of those patterns have each shape
}

// Where a pattern has its wildcards.
data Shape {
  size: Size,      // how many words it has, not counting a `>`
  stars: u64,      // bit n is set if word n is `*`
  has_tail: Bool,  // whether it ends with `>`
}

fn shape_of(pattern: Pattern) -> Shape {
  var shape = Shape { size: 0, stars: 0, has_tail: false }
  for word in pattern.split('.') {
    if word == ">" { return Shape { ..shape, has_tail: true } }
    if word == "*" { shape.stars |= 1 << shape.size }
    shape.size += 1
  }

  shape
}

// Returns the pattern of this shape that matches a subject's words, if there is one.
fn Shape.pattern_for(self, words: [Str]) -> Text? {
  fits = if @has_tail { words.size > @size } else { words.size == @size }
  if not fits { return none }
  var parts = List.filled_by(@size, at => if ((@stars >> at) & 1) == 1 { "*" } else { words[at] })
  if @has_tail { parts.push(">") }
  parts.join(".")
}

pub fn Interests.new<S: Key + Copy + Owned>() -> Interests<S> { Interests {} }

pub fn Interests.visit_tables(edit self, edit visitor: Visitor) {
  @subscribers.visit_with_rows(edit visitor, KeyQueue.visit)
  @shapes.visit(edit visitor)
}

pub fn Interests.is_empty(self) -> Bool { @subscribers.is_empty() and @shapes.is_empty() }

// Does nothing if the subscriber has this pattern already.
pub fn Interests.add(edit self, pattern: Pattern, subscriber: S) {
  if not @subscribers.has(pattern) { @shapes.get_or_insert(shape_of(pattern), 0) += 1 }
  @subscribers.get_or_insert(pattern, KeyQueue()).push_back(subscriber)
}

// Does nothing if the subscriber doesn't have this pattern.
pub fn Interests.remove(edit self, pattern: Pattern, subscriber: S) {
  edit others = @subscribers.get_to_edit(pattern) else return
  others.remove(subscriber)
  if not others.is_empty() { return }

  @subscribers.remove(pattern)
  shape = shape_of(pattern)
  if @shapes.at(shape) == 1 { @shapes.remove(shape) } else { @shapes.at_to_edit(shape) -= 1 }
}

// Returns each subscriber that has a pattern which matches, however many of them it has.
pub fn Interests.matching(self, topic: Subject) -> Set<S> {
  words = topic.split('.').list()
  var found = Set<S>()
  for shape in @shapes.keys() {
    pattern = shape.pattern_for(words) else continue
    if @subscribers.get(pattern) is some(each) { found.extend(each.keys()) }
  }

  found
}
