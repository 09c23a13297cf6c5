// Where a pattern has its wildcards. Only one pattern of each shape can match a subject.
import ./subject { Pattern, max_words, words_match }

pub data Shape {
  size: Size,      // how many words it has, not counting a `>`
  stars: u64,      // bit n is set if word n is `*`
  has_tail: Bool,  // whether it ends with `>`
}

fn Shape.has_star(self, at: Int) -> Bool { ((@stars >> at) & 1) == 1 }

pub spec fn Shape.describes(self, pattern: [u8]) -> Bool {
  words = pattern.parts('.')
  @size <= 32
    and @stars < 1 << @size
    and words.size == @size + (if @has_tail { 1 } else { 0 })
    and @has_tail == (words[words.size - 1] == ">")
    and every at in 0..@size { @has_star(at) == (words[at] == "*") }
}

// Whether a pattern of this shape could match a subject with this many words.
pub fn Shape.fits(self, word_count: Size) -> Bool {
  if @has_tail { word_count > @size } else { word_count == @size }
}

// There are just under `2 << word_count` of these.
pub fn all_that_fit(word_count: Size) -> List<Shape> {
  require word_count <= max_words
  claim every shape: Shape {
    if shape.fits(word_count) and shape.stars < 1 << shape.size { result.has(shape) }
  }

  var shapes = List<Shape>()
  for size in 0..word_count + 1 {
    for stars in 0..u64(1) << size {
      invariant every shape: Shape {
        is_done = shape.size < size or (shape.size == size and shape.stars < stars)
        if shape.fits(word_count) and shape.stars < 1 << shape.size and is_done {
          shapes.has(shape)
        }
      }

      shapes.push(Shape { size, stars, has_tail: size < word_count })
    }
  }

  shapes
}

pub fn shape_of(pattern: Pattern) -> Shape {
  claim never panics
  claim terminates
  claim result.describes(pattern)

  var shape = Shape { size: 0, stars: 0, has_tail: false }
  spec words = pattern.parts('.')
  for word in pattern.split('.') {
    // The shape so far describes the words that have been read.
    invariant _rest.remaining() == words[shape.size..]

    // It has no stars past them.
    invariant every at in 0..64 { shape.has_star(at) == (at < shape.size and words[at] == "*") }

    if word == ">" { return Shape { ..shape, has_tail: true } }
    if word == "*" { shape.stars |= 1 << shape.size }
    shape.size += 1
  }

  shape
}

// Returns the pattern of this shape that matches a subject's words, if there is one.
pub fn Shape.pattern_for(self, words: [Str]) -> Text? {
  claim every pattern: Pattern {
    if @describes(pattern) and words.size > 0 and every word in words { not word.has('.') } {
      (result == pattern) == words_match(pattern.parts('.'), words)
    }
  }

  if not @fits(words.size) { return none }
  var parts = List.filled_by(@size, at => if @has_star(at) { "*" } else { words[at] })
  if @has_tail { parts.push(">") }
  proof splitting_undoes_joining(parts)
  prove every pattern: Pattern { pattern.parts('.').join(".") == pattern } by {
    parts_rejoin(pattern, pattern.parts('.'), ".")
  }

  parts.join(".")
}

proof fn splitting_undoes_joining(words: [[u8]]) {
  claim if words.size > 0 and every word in words { not word.has('.') } {
    words.join(".").parts('.') == words
  }

  if words.size > 1 {
    start = words[..words.size - 1]
    splitting_undoes_joining(start)
  }
}
