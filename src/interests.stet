// Who wants which subjects.
//
// Only one pattern of each shape can match a subject. So finding a subject's subscribers takes one
// lookup for each shape that's in use, or for each that could fit the subject if those are fewer. A
// tree of words would do too, but with a row for each word it's too costly to remove a large client
// in one change.
import shared_state { Table, Visitor }
import ./key_set { KeySet, has_no_rows, keys_of }
import ./memory
import ./shape { Shape, shape_of }
import ./subject { Pattern, Subject, matches, max_words, words_match }

pub type Interests<S: Key + Copy + Owned> {
  subscribers: Table<Shape, Table<Text, KeySet<S>>> = Table(),  // by shape, and then by pattern
}
  // Only patterns are listed, each under its own shape.
  claim every form: Shape {
    every text: Text {
      every who: S {
        if is_listed(@subscribers, form, text, who) {
          any pattern: Pattern { pattern == text and shape_of(pattern) == form }
        }
      }
    }
  }

spec fn is_listed<S: Key + Copy + Owned>(
  subscribers: Table<Shape, Table<Text, KeySet<S>>>,
  form: Shape,
  text: Text,
  who: S,
) -> Bool {
  subscribers.get(form) is some(patterns) and has_entry(patterns, text, who)
}

spec fn has_entry<S: Key + Copy + Owned>(
  patterns: Table<Text, KeySet<S>>,
  text: Text,
  who: S,
) -> Bool {
  patterns.get(text) is some(all) and all.has(who)
}

pub spec fn Interests.has(self, pattern: Pattern, who: S) -> Bool {
  opaque
  is_listed(@subscribers, shape_of(pattern), pattern, who)
}

pub fn Interests.new<S: Key + Copy + Owned>() -> Interests<S> {
  claim every pattern: Pattern {
    every who: S { not result.has(pattern, who) }
  }

  Interests {}
}

pub fn Interests.visit_tables(edit self, edit visitor: Visitor) {
  claim every pattern: Pattern {
    every who: S { @has(pattern, who) == (old self).has(pattern, who) }
  }

  @subscribers.visit_with_rows(edit visitor, visit_patterns)
}

fn visit_patterns<S: Key + Copy + Owned>(
  edit patterns: Table<Text, KeySet<S>>,
  edit visitor: Visitor,
) {
  claim every text: Text {
    every who: S {
      has_entry(patterns, text, who) == has_entry(old patterns, text, who)
    }
  }

  patterns.visit_with_rows(edit visitor, KeySet.visit)
}

pub fn Interests.is_empty(self) -> Bool { @subscribers.is_empty() }

// Whether anyone has this very pattern.
pub fn Interests.is_wanted(self, pattern: Pattern) -> Bool {
  @subscribers.get(shape_of(pattern)) is some(patterns) and patterns.has(pattern)
}

// How much its tables may grow if one subscriber adds these patterns.
pub fn Interests.growth_for(self, added: [Pattern]) -> Size {
  var counts = Map<Shape, Int>(), growth: Size = 0
  for pattern in added {
    form = shape_of(pattern)
    counts.increment(form)
    patterns = @subscribers.get(form) else continue
    growth += memory.for_doubling(patterns.get(pattern)?.size() else 0, added: 1)
  }

  for form, count in counts {
    growth += memory.for_doubling(@subscribers.get(form)?.size() else 0, count)
  }

  new_shapes = counts.count((form, _) => not @subscribers.has(form))
  growth + memory.for_doubling(@subscribers.size(), new_shapes)
}

pub fn Interests.add(edit self, added: Pattern, subscriber: S) {
  claim every pattern: Pattern {
    every who: S {
      @has(pattern, who)
        == ((pattern == added and who == subscriber) or (old self).has(pattern, who))
    }
  }

  @subscribers
    .get_or_insert(shape_of(added), Table())
    .get_or_insert(added, KeySet())
    .add(subscriber)
}

pub fn Interests.remove(edit self, removed: Pattern, subscriber: S) {
  claim every pattern: Pattern {
    every who: S {
      @has(pattern, who)
        == (not (pattern == removed and who == subscriber) and (old self).has(pattern, who))
    }
  }

  form = shape_of(removed)
  edit patterns = @subscribers.get_to_edit(form) else return
  edit others = patterns.get_to_edit(removed) else return
  others.remove(subscriber)
  if others.is_empty() { patterns.remove(removed) }
  if has_no_rows(patterns) { @subscribers.remove(form) }
}

pub fn Interests.add_all(edit self, added: Set<Pattern>, subscriber: S) {
  claim every pattern: Pattern {
    every who: S {
      @has(pattern, who)
        == ((added.has(pattern) and who == subscriber) or (old self).has(pattern, who))
    }
  }

  for each in added {
    invariant every pattern: Pattern {
      every who: S {
        @has(pattern, who)
          == ((added.has(pattern) and not _rest.has(pattern) and who == subscriber)
            or (old self).has(pattern, who))
      }
    }

    @add(each, subscriber)
  }
}

pub fn Interests.remove_all(edit self, removed: Set<Pattern>, subscriber: S) {
  claim every pattern: Pattern {
    every who: S {
      @has(pattern, who)
        == (not (removed.has(pattern) and who == subscriber) and (old self).has(pattern, who))
    }
  }

  for each in removed {
    invariant every pattern: Pattern {
      every who: S {
        @has(pattern, who)
          == (not (removed.has(pattern) and not _rest.has(pattern) and who == subscriber)
            and (old self).has(pattern, who))
      }
    }

    @remove(each, subscriber)
  }
}

// Returns each subscriber that has a pattern which matches, however many of them it has.
pub fn Interests.matching(self, topic: Subject) -> Set<S> {
  claim every who: S {
    result.has(who) == any pattern: Pattern { @has(pattern, who) and matches(pattern, topic) }
  }

  words = topic.split('.').list()
  var found = Set<S>()
  forms = @shapes_to_try(words.size)
  for at, form in forms {
    invariant every who: S {
      if found.has(who) {
        any pattern: Pattern { @has(pattern, who) and matches(pattern, topic) }
      }
    }

    invariant every who: S {
      every pattern: Pattern {
        if @has(pattern, who) and matches(pattern, topic) and forms[..at].has(shape_of(pattern)) {
          found.has(who)
        }
      }
    }

    found.extend(@matching_with_shape(form, words))
  }

  found
}

// Counts a subscriber once for each of its patterns that matches. This copies none of them.
pub fn Interests.count_matches(self, topic: Subject) -> Int {
  words = topic.split('.').list()
  @shapes_to_try(words.size).sum(form => @look_up(form, words)?.size() else 0)
}

// A client can bring thousands of shapes into use, but few of them can fit a short subject.
fn Interests.shapes_to_try(self, word_count: Size) -> List<Shape> {
  require word_count <= max_words
  claim every pattern: Pattern {
    form = shape_of(pattern)
    if @subscribers.has(form) and form.fits(word_count) { result.has(form) }
  }

  if @subscribers.size() < 2 << word_count { return keys_of(@subscribers) }
  shape.all_that_fit(word_count)
}

// Does what `matching` does for the patterns of one shape, given the subject's words.
fn Interests.matching_with_shape(self, form: Shape, words: [Str]) -> List<S> {
  proved require words.size > 0, every word in words { not word.has('.') }
  claim every who: S {
    if result.has(who) {
      any pattern: Pattern {
        @has(pattern, who) and words_match(pattern.parts('.'), words)
      }
    }
  }

  claim every who: S {
    every pattern: Pattern {
      if @has(pattern, who)
          and shape_of(pattern) == form
          and words_match(pattern.parts('.'), words) {
        result.has(who)
      }
    }
  }

  all = @look_up(form, words) else return []
  all.keys()
}

fn Interests.look_up(self, form: Shape, words: [Str]) -> read KeySet<S>? {
  patterns = try @subscribers.get(form)
  patterns.get(try form.pattern_for(words))
}
