// A set whose copies share their keys, as a Table's do. A KeyQueue would serve too, but proofs
// can't tell what its `keys` returns.
import shared_state { Table, Visitor }

pub type KeySet<K: Key + Copy + Owned> { rows: Table<K, Bool> = Table() }

pub fn KeySet.new<K: Key + Copy + Owned>() -> KeySet<K> {
  claim every key: K { not result.has(key) }

  KeySet {}
}

pub fn KeySet.visit(edit self, edit visitor: Visitor) {
  claim every key: K { @has(key) == (old self).has(key) }

  @rows.visit(edit visitor)
}

pub fn KeySet.size(self) -> Size { @rows.size() }

pub fn KeySet.has(self, key: read K) -> Bool { @rows.has(key) }

pub fn KeySet.is_empty(self) -> Bool {
  claim if result {
    every key: K { not @has(key) }
  }

  has_no_rows(@rows)
}

// In no particular order.
pub fn KeySet.keys(self) -> List<K> {
  claim every key: K { result.has(key) == @has(key) }

  keys_of(@rows)
}

// Returns one of the keys, without copying the rest.
pub fn KeySet.any_key(self) -> K? {
  var found: K? = none
  _ = @rows.any((key, _) => {
    found = copy key
    true
  })

  found
}

pub fn KeySet.add(edit self, added: read K) {
  claim every key: K { @has(key) == (key == added or (old self).has(key)) }

  @rows.put(added, true)
}

pub fn KeySet.remove(edit self, removed: read K) {
  claim every key: K { @has(key) == (key != removed and (old self).has(key)) }

  @rows.remove(removed)
}

// A proof can't rely on a table's count, so this also looks for a row once the count says there's
// none.
pub fn has_no_rows<K: Key + Copy + Owned, V: Copy + Owned>(rows: Table<K, V>) -> Bool {
  claim if result {
    every key: K { not rows.has(key) }
  }

  rows.is_empty() and not rows.any((_, _) => true)
}

pub fn has_other_keys<V: Copy + Owned>(rows: Table<Int, V>, key: Int) -> Bool {
  claim result == any other: Int { other != key and rows.has(other) }

  rows.any((other, _) => other != key)
}

// In no particular order.
pub fn keys_of<K: Key + Copy + Owned, V: Copy + Owned>(rows: Table<K, V>) -> List<K> {
  claim every key: K { result.has(key) == rows.has(key) }

  rows.keys()
}
