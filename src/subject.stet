// Subjects, such as `orders.eu.paid`, the patterns that match them, and other names.

pub const max_name_size = 255
pub const max_words = 32

// A name is one field of a line, so it has no space or control character. `-` stands for no name.
fn is_name(text: Str) -> Bool {
  1 <= text.size <= max_name_size and text != "-" and text.bytes.all(b => b > ' ' and b != 0x7f)
}

// A group's name, or a message's key.
pub type Name = Text where is_name(it)

fn is_plain_word(word: Str) -> Bool { not (word.is_empty() or word.has('*') or word.has('>')) }

fn is_pattern(text: Str) -> Bool {
  claim never panics
  claim terminates
  claim if result {
    words = text.parts('.')
    words.size <= max_words and every at in 0..words.size - 1 { words[at] != ">" }
  }

  if not is_name(text) { return false }
  var count = 0, has_tail = false
  spec words = text.parts('.')
  for word in text.split('.') {
    invariant 0 <= count <= min(max_words, words.size) and _rest.remaining() == words[count..]
    invariant every at in 0..count {
      if words[at] == ">" { has_tail and at == count - 1 }
    }

    if has_tail or count == max_words { return false }
    has_tail = word == ">"
    if not (has_tail or word == "*" or is_plain_word(word)) { return false }
    count += 1
  }

  true
}

// The word `*` matches any one word, and a last word of `>` matches one or more.
pub type Pattern = Text where is_pattern(it)

pub type Subject = Text where is_pattern(it) and not it.has('*') and not it.has('>')

// What it means for a pattern to match. The bus finds its matches in a quicker way.
pub spec fn matches(pattern: Pattern, topic: Subject) -> Bool {
  words_match(pattern.parts('.'), topic.parts('.'))
}

pub spec fn words_match(wanted: [[u8]], words: [[u8]]) -> Bool {
  has_tail = wanted.size > 0 and wanted[wanted.size - 1] == ">"
  fixed = if has_tail { wanted.size - 1 } else { wanted.size }
  (if has_tail { words.size > fixed } else { words.size == fixed })
    and every at in 0..fixed { wanted[at] == "*" or wanted[at] == words[at] }
}

expect Subject.of(each("a", "orders.eu.paid", "a-b.ü", "x".repeat(255))) is not none
expect Subject.of(each("", "-", ".", "a.", ".a", "a..b", "a b", "a\r", "x".repeat(256))) is none
expect Subject.of(each("*", "a.*", "a.>", "a*b")) is none
expect Subject.of("a.".repeat(31) + "a") is not none and Subject.of("a.".repeat(32) + "a") is none

expect Pattern.of(each("a", "*", ">", "a.*.c", "*.*.>")) is not none
expect Pattern.of(each("", "a.>.c", ">.>", "a*", "a.b>", "**", "*.")) is none
