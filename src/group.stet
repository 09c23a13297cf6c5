// A worker group: who is in it, how burdened each member is, and who gets the next message.
import splitmix
import xxh
import ./subject { Name, Pattern }

pub data Member {
  id: Int,
  burden: Size = 0,    // how many messages it has been handed and hasn't acknowledged
  last_turn: Int = 0,  // when it was last handed one, by the group's count of turns
}

pub type Group {
  pub readonly patterns: Frozen<Set<Pattern>>,
  pub readonly members: List<Member>,
  turns: Int = 0,
}
  // There's always someone to take a message, and nobody is in the group twice.
  claim @members.size > 0
  claim every i in 0..@members.size {
    every j in 0..i { @members[i].id != @members[j].id }
  }

pub fn Group.new(take patterns: Set<Pattern>, founder: Int) -> Group {
  Group { patterns: Frozen.of(patterns), members: [Member { id: founder }] }
}

pub fn Group.has(self, id: Int) -> Bool { @members.any(member => member.id == id) }

// Does nothing if the client is a member already.
pub fn Group.join(edit self, id: Int) {
  claim @members == if (old self).has(id) { old @members } else { old @members + [Member { id }] }
  claim every other: Int { @has(other) == (other == id or (old self).has(other)) }

  if not @has(id) { @members.push(Member { id }) }
}

// When its last member leaves, drop the whole group instead.
pub fn Group.leave(edit self, id: Int) {
  require @members.size > 1
  claim @members == (old @members).filter(member => member.id != id)
  claim every other: Int { @has(other) == (other != id and (old self).has(other)) }

  @members.retain(member => member.id != id)
}

// Chooses the member that gets a message, and adds the message to its burden.
pub fn Group.assign(edit self, key: Name?) -> Int {
  claim is_assigned(old self, self, key, result)
  claim every other: Int { @has(other) == (old self).has(other) }

  at = if key is some(name) { @find_holder(name) } else { @find_least_burdened() }
  @turns += 1
  @members[at].burden += 1
  @members[at].last_turn = @turns
  @members[at].id
}

// Members that are equally burdened take turns.
fn Group.find_least_burdened(self) -> Int {
  @members.find_min_by(member => (member.burden, member.last_turn)) else never
}

// This is rendezvous hashing: each member draws a fixed number for each key, and the lowest wins.
// So keys take no memory, and few of them move when the membership changes.
fn Group.find_holder(self, key: Name) -> Int {
  hash = xxh.xxh64(key)
  @members.find_min_by(member => (draw(hash, member.id), member.id)) else never
}

fn draw(key_hash: u64, id: Int) -> u64 { splitmix.mix(key_hash ^ splitmix.mix(u64.wrap(id))) }

pub fn Group.holder_of(self, key: Name) -> Int { @members[@find_holder(key)].id }

// Takes one message off a member's burden. Returns false if it has none.
pub fn Group.acknowledge(edit self, id: Int) -> Bool {
  claim result == any member in old @members { member.id == id and member.burden > 0 }
  claim is_burden_changed(old @members, @members, id, if result { -1 } else { 0 })
  claim every other: Int { @has(other) == (old self).has(other) }

  at = @members.find_where(member => member.id == id and member.burden > 0) else return false
  @members[at].burden -= 1
  true
}

// `id` is the member that should get a message, and the message was added to its burden alone.
pub spec fn is_assigned(before: Group, after: Group, key: Name?, id: Int) -> Bool {
  is_right_member = if key is some(name) {
    id == before.holder_of(name)
  } else {
    is_least_burdened(before.members, id)
  }

  before.has(id) and is_right_member and is_burden_changed(before.members, after.members, id, 1)
}

// The members are the same, and no burden has changed but that of `id`, which went up by `change`.
pub spec fn is_burden_changed(before: [Member], after: [Member], id: Int, change: Int) -> Bool {
  after.size == before.size and every at, was in before {
    after[at].id == was.id
      and after[at].burden == was.burden + if was.id == id { change } else { 0 }
  }
}

spec fn is_least_burdened(members: [Member], id: Int) -> Bool {
  any chosen in members {
    chosen.id == id and every other in members { chosen.burden <= other.burden }
  }
}

// However burdens have changed, a key stays with its member unless that member has left or a new
// one has taken the key.
pub proof fn key_stays(before: Group, after: Group, key: Name) {
  require after.has(before.holder_of(key)), before.has(after.holder_of(key))

  claim after.holder_of(key) == before.holder_of(key)
}

// So a key never moves while the membership is unchanged.
pub proof fn same_members_hold_the_same_keys(before: Group, after: Group, key: Name) {
  require every member in before.members { after.has(member.id) }
  require every member in after.members { before.has(member.id) }

  claim after.holder_of(key) == before.holder_of(key)
}
