// A worker group: who is in it, how burdened each member is, and who gets the next message.
import shared_state { Table, Visitor }
import splitmix
import xxh
import ./key_set { keys_of }
import ./subject { Name, Pattern }

data Member {
  burden: Size = 0,    // how many messages it has been handed and hasn't acknowledged
  last_turn: Int = 0,  // when it was last handed one, by the group's count of turns
}

pub type Group {
  pub readonly patterns: Frozen<Set<Pattern>>,
  // A change would copy a List in full, and one change may edit thousands of groups.
  members: Table<Int, Member>,
  turns: Int = 0,
}
  // There's always someone to take a message.
  claim any id: Int { @members.has(id) }

pub fn Group.has(self, id: Int) -> Bool { @members.has(id) }

pub fn Group.size(self) -> Size { @members.size() }

// This is none for a client that isn't a member.
pub spec fn Group.burden_of(self, id: Int) -> Int? { @members.get(id)?.burden }

pub fn Group.new(take patterns: Set<Pattern>, founder: Int) -> Group {
  claim identical(result.patterns.value, old patterns)
  claim every id: Int {
    result.burden_of(id) == if id == founder { 0 } else { none }
  }

  var members = Table<Int, Member>()
  members.put(founder, Member {})
  Group { patterns: Frozen.of(patterns), members }
}

pub fn Group.visit_tables(edit self, edit visitor: Visitor) {
  claim identical(@patterns, old @patterns)
  claim every id: Int { @burden_of(id) == (old self).burden_of(id) }

  @members.visit(edit visitor)
}

// Does nothing if the client is a member already.
pub fn Group.join(edit self, id: Int) {
  claim @burden_of(id) == ((old self).burden_of(id) else 0)
  claim keeps_other_members(old self, self, id)

  if not @has(id) { @members.put(id, Member {}) }
}

pub fn Group.has_others(self, id: Int) -> Bool {
  claim result == any other: Int { other != id and @has(other) }

  @members.any((other, _) => other != id)
}

// When its last member leaves, drop the whole group instead.
pub fn Group.leave(edit self, id: Int) {
  proved require @has_others(id)
  claim not @has(id) and keeps_other_members(old self, self, id)

  @members.remove(id)
}

// Chooses the member that gets a message, and adds the message to its burden.
pub fn Group.assign(edit self, key: Name?) -> Int {
  claim is_assigned(old self, self, key, result)
  claim every other: Int { @has(other) == (old self).has(other) }

  id = if key is some(name) { @holder_of(name) } else { @least_burdened() }
  @turns += 1
  edit chosen = @members.at_to_edit(id)
  chosen.burden += 1
  chosen.last_turn = @turns
  id
}

// Members that are equally burdened take turns.
fn Group.least_burdened(self) -> Int {
  claim is_least_burdened(self, result)

  keys_of(@members).min_by(id => {
    member = @members.at(id)
    (member.burden, member.last_turn, id)
  }) else never
}

// This is rendezvous hashing: each member draws a fixed number for each key, and the lowest wins.
// So keys take no memory, and few of them move when the membership changes.
pub fn Group.holder_of(self, key: Name) -> Int {
  claim @has(result)

  hash = xxh.xxh64(key)
  keys_of(@members).min_by(id => (draw(hash, id), id)) else never
}

fn draw(key_hash: u64, id: Int) -> u64 { splitmix.mix(key_hash ^ splitmix.mix(u64.wrap(id))) }

// Takes one message off a member's burden. Returns false if it has none.
pub fn Group.acknowledge(edit self, id: Int) -> Bool {
  claim result == ((old self).burden_of(id) is some(burden) and burden > 0)
  claim is_burden_changed(old self, self, id, if result { -1 } else { 0 })
  claim every other: Int { @has(other) == (old self).has(other) }

  edit member = @members.get_to_edit(id) else return false
  if member.burden == 0 { return false }
  member.burden -= 1
  true
}

// `id` is the member that should get a message, and the message was added to its burden alone.
pub spec fn is_assigned(before: Group, after: Group, key: Name?, id: Int) -> Bool {
  is_right_member = if key is some(name) {
    id == before.holder_of(name)
  } else {
    is_least_burdened(before, id)
  }

  before.has(id) and is_right_member and is_burden_changed(before, after, id, 1)
}

// The members are the same, and no burden has changed but that of `id`, which went up by `change`.
pub spec fn is_burden_changed(before: Group, after: Group, id: Int, change: Int) -> Bool {
  keeps_other_members(before, after, id) and match (before.burden_of(id), after.burden_of(id)) {
    (some(was), some(now)) => now == was + change
    (none, none) => true
    else => false
  }
}

// Nobody else has come or gone, or had their burden changed.
pub spec fn keeps_other_members(before: Group, after: Group, changed: Int) -> Bool {
  every id: Int { id == changed or after.burden_of(id) == before.burden_of(id) }
}

spec fn is_least_burdened(team: Group, id: Int) -> Bool {
  team.burden_of(id) is some(least) and every other: Int {
    if team.burden_of(other) is some(burden) { least <= burden }
  }
}

// However burdens have changed, a key stays with its member unless that member has left or a new
// one has taken the key.
pub proof fn key_stays(before: Group, after: Group, key: Name) {
  require after.has(before.holder_of(key)), before.has(after.holder_of(key))

  claim after.holder_of(key) == before.holder_of(key)
}

// So a key never moves while the membership is unchanged.
pub proof fn same_members_hold_the_same_keys(before: Group, after: Group, key: Name) {
  require every id: Int { after.has(id) == before.has(id) }

  claim after.holder_of(key) == before.holder_of(key)
}
