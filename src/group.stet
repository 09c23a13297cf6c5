// A worker group: who is in it, how burdened each member is, and who gets the next message.
import shared_state { Table, Visitor }
import splitmix
import xxh
import ./backlog { Held }
import ./event { GroupStatus, QuestionId }
import ./holding { Holding, Owner }
import ./key_set { has_other_keys, keys_of }
import ./message { Message }
import ./subject { Name, Pattern }

// The most copies that one call of `hand_out` takes, so that a change needs little memory.
const max_batch = 256

// How many keys' new holders are remembered, while a departed member's copies are moved.
const max_known_heirs = 4096

// Holds every key while a group has no members. No client has this id.
const nobody = 0

// A limit on a member's burden.
pub type Limit = u32 where it <= 1_000_000

data Member {
  burden: Size = 0,    // how many messages it has been handed and hasn't acknowledged
  last_turn: Int = 0,  // when it was last handed one, by the group's count of turns
  limit: Limit? = none,
}

fn Member.has_room(self) -> Bool { @burden < (@limit else return true) }

pub type Group {
  pub readonly patterns: Frozen<Set<Pattern>>,
  // A change would copy a List in full, and one change may edit thousands of groups.
  members: Table<Int, Member>,
  turns: Int = 0,
  pub readonly held: Holding = Holding(),
  pub readonly keep_time: Duration = 0s,  // how long it outlives its last member
  pub readonly ends_at: MonotonicTime? = none,
}
  // There's always someone to take a message, or else a time to give up waiting for them.
  claim (@ends_at is none) == any id: Int { @members.has(id) }

// Whether it has no members, and is being kept for the next.
pub fn Group.is_vacant(self) -> Bool { @ends_at is not none }

pub fn Group.has(self, id: Int) -> Bool { @members.has(id) }

// `is_such` is given each one's id and burden.
pub fn Group.members_where(self, is_such: fn(Int, Size) -> Bool) -> List<Int> {
  claim every id: Int {
    if @burden_of(id) is some(burden) and is_such(id, burden) { result.has(id) }
  }

  @members.keys_where((id, member) => is_such(id, member.burden))
}

pub fn Group.size(self) -> Size { @members.size() }

pub fn Group.status(self) -> GroupStatus {
  unacknowledged = keys_of(@members).sum(id => @members.at(id).burden)
  GroupStatus { members: @size(), unacknowledged, waiting: @held.count() }
}

// This is none for a client that isn't a member.
pub fn Group.burden_of(self, id: Int) -> Size? { @members.get(id)?.burden }

// This is none for a member with no limit too.
pub spec fn Group.limit_of(self, id: Int) -> Limit? { (try @members.get(id)).limit }

pub fn Group.has_room(self, id: Int) -> Bool {
  claim result
    == (@burden_of(id) is some(burden) and if @limit_of(id) is some(limit) { burden < limit })

  @members.get(id) is some(member) and member.has_room()
}

pub fn Group.new(take patterns: Set<Pattern>, founder: Int, limit: Limit?) -> Group {
  claim identical(result.patterns.value, old patterns)
  claim result.limit_of(founder) == limit and result.nothing_can_go()
  claim result.keep_time == 0s and result.ends_at is none
  claim every id: Int {
    result.burden_of(id) == if id == founder { 0 } else { none }
  }

  var members = Table<Int, Member>()
  members.put(founder, Member { limit })
  Group { patterns: Frozen.of(patterns), members }
}

pub fn Group.visit_tables(edit self, edit visitor: Visitor) {
  claim identical(@patterns, old @patterns) and @ends_at == old @ends_at
  claim if (old self).nothing_can_go() { @nothing_can_go() }
  claim every id: Int { @burden_of(id) == (old self).burden_of(id) }

  @members.visit(edit visitor)
}

// For a client that's a member already, this only sets the limit, if one is given.
pub fn Group.join(edit self, id: Int, limit: Limit?) {
  claim @burden_of(id) == ((old self).burden_of(id) else 0)
  claim @limit_of(id) == (limit else (old self).limit_of(id))
  claim keeps_other_members(old self, self, id)
  claim @ends_at is none and @keep_time == old @keep_time

  if not @has(id) {
    @ends_at = none
    @members.put(id, Member { limit })
    @refile_for([id])
  } else if limit is not none {
    @members.at_to_edit(id).limit = limit
  }
}

// Unlike `join`, this can lift a member's limit.
pub fn Group.set_limit(edit self, id: Int, limit: Limit?) {
  require @has(id)
  claim @limit_of(id) == limit and @burden_of(id) == (old self).burden_of(id)
  claim keeps_other_members(old self, self, id)

  @members.at_to_edit(id).limit = limit
}

// Each `join` goes through all the copies that have keys. So for several members to come at once,
// call this first, and afterward pass its result to `put_back`.
pub fn Group.set_aside(edit self) -> Holding {
  claim identical(result, old @held) and @nothing_can_go()

  replace(edit @held, Holding())
}

pub fn Group.put_back(edit self, take held: Holding, newcomers: [Int]) {
  @held = held
  @refile_for(newcomers)
}

// Gives new members the waiting copies whose keys they now hold.
fn Group.refile_for(edit self, newcomers: [Int]) {
  if newcomers.is_empty() or @held.backlogs.is_empty() { return }
  ids = keys_of(@members)
  @held.refile((holder, key) => {
    hash = xxh.xxh64(key)
    if not @members.has(holder) { return winner(ids, hash) }
    winner([holder, winner(newcomers, hash)], hash)
  })
}

// The most waiting copies that may have to be moved or handed out, if this client is to be a member
// with this limit.
pub fn Group.cost_to_work(self, id: Int, limit: Limit?) -> Size {
  member = @members.get(id) else return @held.count()
  available = @held.count_for(id) + @held.count_for(none)
  min(max(Int(limit else return available) - member.burden, 0), available)
}

// The same, if it leaves. Nothing is waiting for a member that has room.
pub fn Group.cost_to_leave(self, id: Int) -> Size {
  if @has(id) and not @has_room(id) { @held.count() } else { 0 }
}

pub fn Group.has_others(self, id: Int) -> Bool {
  claim result == any other: Int { other != id and @has(other) }

  has_other_keys(@members, id)
}

// Its waiting copies stay where they are until `hand_out`. For the last member, call `vacate`.
pub fn Group.leave(edit self, id: Int) {
  proved require @has_others(id)
  claim not @has(id) and keeps_other_members(old self, self, id)
  claim if (old self).nothing_can_go() { @nothing_can_go() or @held.has(id) }

  @members.remove(id)
}

pub fn Group.keep_for(edit self, time: Duration) { @keep_time = time }

// Takes off the last member, and returns when the group is to end if nobody comes. Its waiting
// copies stay where they are until somebody does.
pub fn Group.vacate(edit self, now: MonotonicTime) -> MonotonicTime {
  claim result == now + @keep_time and @ends_at == result
  claim identical(@held, old @held) and @nothing_can_go()
  claim every id: Int { not @has(id) }

  due = now + @keep_time
  @members = Table()
  @ends_at = due
  due
}

// Chooses the member that gets a new copy, and adds the copy to its burden. If nobody can take it
// yet, this holds it and returns none.
pub fn Group.assign(edit self, offered: Held) -> Int? {
  claim is_assigned(old self, self, offered.sent, offered.question, result)
  claim if (old self).nothing_can_go() { @nothing_can_go() }

  // It doesn't overtake a copy that's waiting.
  claim if (old self).nothing_can_go() and result is not none {
    not @held.has((old self).owner_for(offered.sent.key))
  }

  claim every other: Int { @has(other) == (old self).has(other) }

  owner = @owner_for(offered.sent.key)
  open = if owner is none { keys_of(@members) } else { [] }
  if @taker(owner, open) is some(id) {
    @add_burden(id)
    return id
  }

  @held.add(owner, offered)
  none
}

// A copy that has waited, and the member that gets it.
pub data Handover { client: Int, held: Frozen<Held>, owner: Owner }

// Hands out waiting copies, always the earliest that can go, and drops any that's no longer live
// when its turn comes. It may take several calls until the group is settled.
pub fn Group.hand_out(edit self, is_live: fn(Held) -> Bool) -> List<Handover> {
  claim is_handed(old self, self, result)
  claim every id: Int { @has(id) == (old self).has(id) }
  claim every each in result {
    is_live(each.held.value) and (each.owner is none or each.owner == each.client)
  }

  // Each live copy is either handed out once, in its turn, or still waiting.
  claim (old self).has_strays() or every owner: Owner {
    identical(
      taken_from(result, owner) + @held.copies_for(owner).filter(each => is_live(each)),
      (old @held).copies_for(owner).filter(each => is_live(each)),
    )
  }

  if @has_strays() { @refile_strays() }

  open = @members_with_room()  // Nobody else gains room meanwhile.
  ready = @held.backlogs.filter(each => @taker(each.owner, open) is not none)
  var fronts = Heap.of(ready.map(each => (each.copies.first_serial, each.owner)), is_earlier)
  var handed = List<Handover>()
  spec before = @held
  for _ in 0..max_batch {
    invariant is_handed(old self, self, handed)
    invariant every id: Int {
      if @has_room(id) { open.has(id) }
    }

    invariant every each in handed {
      is_live(each.held.value) and (each.owner is none or each.owner == each.client)
    }

    invariant every source: Owner {
      identical(
        taken_from(handed, source) + @held.copies_for(source).filter(each => is_live(each)),
        before.copies_for(source).filter(each => is_live(each)),
      )
    }

    (_, owner) = fronts.pop(is_earlier) else break
    client = @taker(owner, open) else continue
    held = @held.take_first(owner) else panic("it has a front")
    if @held.first_serial(owner) is some(serial) { fronts.push((serial, owner), is_earlier) }
    if is_live(held.value) {
      @add_burden(client)
      handed.push(Handover { client, held, owner })
    }
  }

  handed
}

spec fn taken_from(handed: [Handover], owner: Owner) -> [Frozen<Held>] {
  handed.filter(each => each.owner == owner).map(each => each.held)
}

// Each copy has been added to its member's burden, and none has taken that past its limit.
pub spec fn is_handed(before: Group, after: Group, handed: [Handover]) -> Bool {
  every id: Int {
    count = handed.count(each => each.client == id)
    after.limit_of(id) == before.limit_of(id)
      and match (before.burden_of(id), after.burden_of(id)) {
        (some(was), some(now)) => now == was + count
          and if count > 0 and before.limit_of(id) is some(limit) { now <= limit }
        (none, none) => count == 0
        else => false
      }
  }
}

fn is_earlier(a: (Int, Owner), b: (Int, Owner)) -> Bool { a.0 < b.0 }

// Drops any waiting copies that have these serials.
pub fn Group.withdraw(edit self, serials: [Int]) {
  proved require serials.is_sorted()
  claim if (old self).nothing_can_go() { @nothing_can_go() }

  @held.withdraw(serials)
}

// While it has no members, all that it holds counts as one backlog.
pub fn Group.largest_backlog_size(self) -> Size {
  if @is_vacant() { @held.size() } else { @held.largest()?.copies.size else 0 }
}

// Returns the members that were too slow for it. If it has none, end the whole group instead.
pub fn Group.drop_largest_backlog(edit self) -> List<Int> {
  proved require not @is_vacant()
  claim if (old self).nothing_can_go() { @nothing_can_go() }

  // Nobody else loses a copy that it could have had.
  claim every id: Int {
    if @has(id) and not result.has(id) {
      identical(@held.copies_for(id), (old @held).copies_for(id))
        and identical(@held.copies_for(none), (old @held).copies_for(none))
    }
  }

  owner = (@held.largest() else return []).owner
  @held.drop_backlog(owner)
  if owner is some(id) { [id] } else { keys_of(@members) }
}

pub fn Group.drop_all(edit self) { @held = Holding() }

// Whether `hand_out` has nothing to do.
pub fn Group.is_settled(self) -> Bool {
  claim if result { @nothing_can_go() }

  @is_vacant() or @held.backlogs.all(each => match each.owner {
    some(id) => @has(id) and not @has_room(id)
    none => @members_with_room().is_empty()
  })
}

// No copy is waiting for a member that has room, or for one that has left while others remain.
pub spec fn Group.nothing_can_go(self) -> Bool {
  opaque
  every id: Int {
    (if @has_room(id) { not @held.has(id) and not @held.has(none) })
      and (if @held.has(id) { @has(id) or @is_vacant() })
  }
}

// Whether a copy is waiting that this member could take now.
pub fn Group.has_work_for(self, id: Int) -> Bool {
  (@held.has(id) or @held.has(none)) and @has_room(id)
}

// Whether a member has left a backlog behind, for the others to inherit.
fn Group.has_strays(self) -> Bool {
  not @is_vacant() and @held.backlogs.any(each => each.owner is some(id) and not @has(id))
}

fn Group.refile_strays(edit self) {
  ids = keys_of(@members)
  var heirs = Map<u64, Int>()
  @held.refile((holder, key) => {
    if @members.has(holder) { return holder }
    if heirs.size == max_known_heirs { heirs.clear() }
    hash = xxh.xxh64(key)
    heirs.get_or_insert_by(hash, () => winner(ids, hash))
  })
}

fn Group.members_with_room(self) -> List<Int> {
  claim every id: Int {
    if @has_room(id) { result.has(id) }
  }

  @members.keys_where((_, member) => member.has_room())
}

// Who can take a copy for this backlog now. If it's the one for no key, `open` has to include each
// member that has room. Those that are equally burdened take turns.
fn Group.taker(self, owner: Owner, open: [Int]) -> Int? {
  proved require owner is not none or every id: Int {
    if @has_room(id) { open.has(id) }
  }

  claim is_right_taker(self, owner, result)

  if owner is some(id) {
    return if @has_room(id) { id } else { none }
  }

  least = try open.min_by(id => {
    member = @members.at(id)
    (not member.has_room(), member.burden, member.last_turn, id)
  })

  if @has_room(least) { least } else { none }
}

fn Group.add_burden(edit self, id: Int) {
  proved require @has_room(id)

  @turns += 1
  edit chosen = @members.at_to_edit(id)
  chosen.burden += 1
  chosen.last_turn = @turns
}

// This is rendezvous hashing: each member draws a fixed number for each key, and the lowest wins.
// So keys take no memory, and few of them move when the membership changes.
pub fn Group.holder_of(self, key: Name) -> Int {
  claim @has(result) or @is_vacant()

  if @is_vacant() { return nobody }
  winner(keys_of(@members), xxh.xxh64(key))
}

pub fn Group.owner_for(self, key: Name?) -> Owner { @holder_of(try key) }

fn winner(ids: [Int], key_hash: u64) -> Int {
  ids.min_by(id => (draw(key_hash, id), id)) else panic("a group has a member")
}

fn draw(key_hash: u64, id: Int) -> u64 { splitmix.mix(key_hash ^ splitmix.mix(u64.wrap(id))) }

// Takes one message off a member's burden. Returns false if it has none.
pub fn Group.acknowledge(edit self, id: Int) -> Bool {
  claim result == ((old self).burden_of(id) is some(burden) and burden > 0)
  claim is_burden_changed(old self, self, id, if result { -1 } else { 0 })
  claim if (old self).nothing_can_go() { @nothing_can_go() or (result and @has_work_for(id)) }
  claim every other: Int { @has(other) == (old self).has(other) }

  edit member = @members.get_to_edit(id) else return false
  if member.burden == 0 { return false }
  member.burden -= 1
  true
}

// A new copy was added to the right member's burden alone, or else to the end of its backlog.
pub spec fn is_assigned(
  before: Group,
  after: Group,
  sent: Frozen<Message>,
  number: QuestionId?,
  taker: Int?,
) -> Bool {
  owner = before.owner_for(sent.key)
  is_right_taker(before, owner, taker) and match taker {
    some(id) => is_burden_changed(before, after, id, 1) and identical(after.held, before.held)
    none => identical(after.members, before.members)
      and holding.is_added(before.held, after.held, owner, sent, number)
  }
}

// A copy for this backlog should go to `taker`, or wait if that's none.
spec fn is_right_taker(team: Group, owner: Owner, taker: Int?) -> Bool {
  match (owner, taker) {
    (some(holder), some(id)) => id == holder and team.has_room(id)
    (some(holder), none) => not team.has_room(holder)
    (none, some(id)) => team.has_room(id) and is_least_burdened(team, id)
    (none, none) => every id: Int { not team.has_room(id) }
  }
}

// The members are the same, and no burden has changed but that of `id`, which went up by `change`.
pub spec fn is_burden_changed(before: Group, after: Group, id: Int, change: Int) -> Bool {
  keeps_other_members(before, after, id)
    and after.limit_of(id) == before.limit_of(id)
    and match (before.burden_of(id), after.burden_of(id)) {
      (some(was), some(now)) => now == was + change
      (none, none) => true
      else => false
    }
}

// Nobody else has come or gone, or had their burden or limit changed.
pub spec fn keeps_other_members(before: Group, after: Group, changed: Int) -> Bool {
  every id: Int {
    id == changed
      or (after.burden_of(id) == before.burden_of(id) and after.limit_of(id) == before.limit_of(id))
  }
}

// Of the members that have room.
spec fn is_least_burdened(team: Group, id: Int) -> Bool {
  team.burden_of(id) is some(least) and every other: Int {
    if team.has_room(other) and team.burden_of(other) is some(burden) { least <= burden }
  }
}

// However burdens have changed, a key stays with its member unless that member has left or a new
// one has taken the key.
pub proof fn key_stays(before: Group, after: Group, key: Name) {
  require after.has(before.holder_of(key)), before.has(after.holder_of(key))

  claim after.holder_of(key) == before.holder_of(key)
}

// So a key never moves while the membership is unchanged.
pub proof fn same_members_hold_the_same_keys(before: Group, after: Group, key: Name) {
  require every id: Int { after.has(id) == before.has(id) }

  claim after.holder_of(key) == before.holder_of(key)
}
