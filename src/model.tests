// Slow, plain versions of the rules, for other tests to compare with. They call none of the code.

pub fn matches(pattern: Str, topic: Str) -> Bool {
  (wanted, more_wanted) = pattern.cut('.')
  (word, more_words) = topic.cut('.')
  if wanted == ">" { return true }
  if wanted != "*" and wanted != word { return false }
  match (more_wanted, more_words) {
    (none, none) => true
    (some(rest_of_pattern), some(rest_of_topic)) => matches(rest_of_pattern, rest_of_topic)
    else => false
  }
}

expect matches(each("a.b", "a.*", "*.b", "*.*", "a.>", "*.>", ">"), "a.b")
expect not matches(each("a", "*", "a.c", "a.bb", "a.b.c", "a.b.*", "a.b.>", "b.>"), "a.b")
