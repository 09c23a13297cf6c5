// Subjects, such as `orders.eu.paid`, and the other names that appear in a line.

pub const max_name_size = 255

// A name is one field of a line, so it has no space or control character. `-` stands for no name.
fn is_name(text: Str) -> Bool {
  1 <= text.size <= max_name_size and text != "-" and text.bytes.all(b => b > ' ' and b != 0x7f)
}

fn is_plain_word(word: Str) -> Bool { not (word.is_empty() or word.has('*') or word.has('>')) }

pub type Subject = Text where is_name(it) and it.split('.').all(word => is_plain_word(word))

expect Subject.of(each("a", "orders.eu.paid", "a-b.ü", "x".repeat(255))) is not none
expect Subject.of(each("", "-", ".", "a.", ".a", "a..b", "a b", "a\r", "x".repeat(256))) is none
expect Subject.of(each("*", "a.*", "a.>", "a*b")) is none
