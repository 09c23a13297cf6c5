// Subjects, such as `orders.eu.paid`, the patterns that match them, and other names.

pub const max_name_size = 255
pub const max_words = 32

// A name is one field of a line, so it has no space or control character. `-` stands for no name.
fn is_name(text: Str) -> Bool {
  1 <= text.size <= max_name_size and text != "-" and text.bytes.all(b => b > ' ' and b != 0x7f)
}

// A group's name, or a message's key.
pub type Name = Text where is_name(it)

fn is_plain_word(word: Str) -> Bool { not (word.is_empty() or word.has('*') or word.has('>')) }

fn is_pattern(text: Str) -> Bool {
  if not is_name(text) { return false }
  words = text.split('.').list()
  for at, word in words {
    is_wildcard = word == "*" or (word == ">" and at == words.size - 1)
    if not (is_wildcard or is_plain_word(word)) { return false }
  }

  words.size <= max_words
}

// The word `*` matches any one word, and a last word of `>` matches one or more.
pub type Pattern = Text where is_pattern(it)

pub type Subject = Text where is_pattern(it) and not it.has('*') and not it.has('>')

expect Subject.of(each("a", "orders.eu.paid", "a-b.ü", "x".repeat(255))) is not none
expect Subject.of(each("", "-", ".", "a.", ".a", "a..b", "a b", "a\r", "x".repeat(256))) is none
expect Subject.of(each("*", "a.*", "a.>", "a*b")) is none
expect Subject.of("a.".repeat(31) + "a") is not none and Subject.of("a.".repeat(32) + "a") is none

expect Pattern.of(each("a", "*", ">", "a.*.c", "*.*.>")) is not none
expect Pattern.of(each("", "a.>.c", ">.>", "a*", "a.b>", "**", "*.")) is none
