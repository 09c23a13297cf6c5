// Who subscribes to what, alone or in a group.
//
// Each fact is kept twice: by client, to take it off the bus, and by pattern or group, to route a
// message. The claims below the type say that the two always agree.
import shared_state { Table, Visitor }
import ./backlog { Held }
import ./copies { Recipient, group_copies, lone_copies, one_if, went_to_the_right_member }
import ./event { Event, QuestionId, Refusal }
import ./group { Group, Handover, Limit }
import ./holding { Holding }
import ./interests { Interests }
import ./key_set { KeySet }
import ./memory
import ./message { Message }
import ./subject { Name, Pattern, Subject, matches }
import ./timetable { Ending, Timetable }

// The most groups that `largest_vacant_groups` lists, so that it needs little memory.
const max_ranked = 4096

// One client's own lists.
type Subscriber {
  patterns: KeySet<Pattern> = KeySet(),  // what it subscribes to alone
  groups: KeySet<Name> = KeySet(),
  group_pattern_count: Size = 0,
}

pub type Subscriptions {
  subscribers: Table<Int, Subscriber> = Table(),
  pub readonly groups: Table<Name, Group> = Table(),
  lone_interests: Interests<Int> = Interests(),
  group_interests: Interests<Name> = Interests(),
  pub readonly size: Size = 0,       // how much memory they're reckoned to take
  pub readonly held_size: Size = 0,  // the sum of the sizes of the copies that groups hold
  pub readonly last_serial: Int = 0,
  pub readonly unsettled: KeySet<Name> = KeySet(),  // the groups that are due a `hand_out`
  endings: Timetable = Timetable(),                 // of the groups that have no members
  // Clients that are to get no more copies, but have yet to be removed. A table would slow every
  // change.
  going: Frozen<Set<Int>> = Frozen.of(Set()),
}
  claim every id: Int {
    every pattern: Pattern {
      @lone_interests.has(pattern, id) == lists_pattern(@subscribers, id, pattern)
    }
  }
  claim every id: Int {
    every name: Name {
      has_member(@groups, name, id) == lists_group(@subscribers, id, name)
    }
  }
  claim every name: Name {
    every pattern: Pattern {
      @group_interests.has(pattern, name) == has_pattern(@groups, name, pattern)
    }
  }
  // No group is overlooked while it has a copy that could go.
  claim every name: Name { nothing_can_go_in(@groups, name) or @unsettled.has(name) }
  // Each group that has no members is listed to end at its own time, and nothing else is.
  claim every each: Ending {
    @endings.has(each) == (end_of(@groups, each.group.value) == each.due)
  }
  // A group's patterns last as long as it does.
  claim every method { keeps_group_patterns(old @groups, @groups) }

fn lists_pattern(subscribers: Table<Int, Subscriber>, id: Int, pattern: Pattern) -> Bool {
  subscribers.get(id) is some(own) and own.patterns.has(pattern)
}

fn lists_group(subscribers: Table<Int, Subscriber>, id: Int, name: Name) -> Bool {
  subscribers.get(id) is some(own) and own.groups.has(name)
}

spec fn has_member(groups: Table<Name, Group>, name: Name, id: Int) -> Bool {
  groups.get(name) is some(team) and team.has(id)
}

spec fn has_pattern(groups: Table<Name, Group>, name: Name, pattern: Pattern) -> Bool {
  groups.get(name) is some(team) and team.patterns.has(pattern)
}

pub spec fn nothing_can_go_in(groups: Table<Name, Group>, name: Name) -> Bool {
  if groups.get(name) is some(team) { team.nothing_can_go() } else { true }
}

// This is none unless the group exists and has no members.
pub spec fn end_of(groups: Table<Name, Group>, name: Name) -> MonotonicTime? {
  (try groups.get(name)).ends_at
}

spec fn burden_in(groups: Table<Name, Group>, name: Name, id: Int) -> Int? {
  (try groups.get(name)).burden_of(id)
}

spec fn keeps_group_patterns(before: Table<Name, Group>, after: Table<Name, Group>) -> Bool {
  every name: Name {
    if before.get(name) is some(was) and after.get(name) is some(now) {
      identical(now.patterns, was.patterns)
    }
  }
}

pub fn Subscriptions.new() -> Subscriptions {
  claim result.size == 0 and every id: Int { not result.includes(id) }

  Subscriptions {}
}

fn Subscriber.visit_tables(edit self, edit visitor: Visitor) {
  claim every pattern: Pattern { @patterns.has(pattern) == (old @patterns).has(pattern) }
  claim every name: Name { @groups.has(name) == (old @groups).has(name) }

  @patterns.visit(edit visitor)
  @groups.visit(edit visitor)
}

fn visit_subscribers(edit subscribers: Table<Int, Subscriber>, edit visitor: Visitor) {
  claim every id: Int {
    every pattern: Pattern {
      lists_pattern(subscribers, id, pattern) == lists_pattern(old subscribers, id, pattern)
    }
  }

  claim every id: Int {
    every name: Name {
      lists_group(subscribers, id, name) == lists_group(old subscribers, id, name)
    }
  }

  subscribers.visit_with_rows(edit visitor, Subscriber.visit_tables)
}

fn visit_groups(edit groups: Table<Name, Group>, edit visitor: Visitor) {
  claim every name: Name { groups.has(name) == (old groups).has(name) }
  claim keeps_group_patterns(old groups, groups)
  claim every name: Name { end_of(groups, name) == end_of(old groups, name) }
  claim every name: Name {
    if nothing_can_go_in(old groups, name) { nothing_can_go_in(groups, name) }
  }

  claim every id: Int {
    every name: Name {
      burden_in(groups, name, id) == burden_in(old groups, name, id)
    }
  }

  groups.visit_with_rows(edit visitor, Group.visit_tables)
}

pub fn Subscriptions.visit_tables(edit self, edit visitor: Visitor) {
  claim keeps_patterns(old self, self) and keeps_members(old self, self)
  claim every id: Int {
    every name: Name { @burden_of(id, name) == (old self).burden_of(id, name) }
  }

  visit_subscribers(edit @subscribers, edit visitor)
  visit_groups(edit @groups, edit visitor)
  @lone_interests.visit_tables(edit visitor)
  @group_interests.visit_tables(edit visitor)
  @unsettled.visit(edit visitor)
}

pub fn Subscriptions.is_empty(self) -> Bool {
  @subscribers.is_empty()
    and @groups.is_empty()
    and @lone_interests.is_empty()
    and @group_interests.is_empty()
    and @endings.first() is none
}

pub fn Subscriptions.is_subscribed(self, id: Int, pattern: Pattern) -> Bool {
  lists_pattern(@subscribers, id, pattern)
}

pub fn Subscriptions.is_member(self, id: Int, name: Name) -> Bool {
  lists_group(@subscribers, id, name)
}

// This is none for a client that isn't a member.
pub spec fn Subscriptions.burden_of(self, id: Int, name: Name) -> Int? {
  burden_in(@groups, name, id)
}

// Whether a client has any subscription at all.
pub spec fn Subscriptions.includes(self, id: Int) -> Bool {
  (any pattern: Pattern { @is_subscribed(id, pattern) }) or any name: Name { @is_member(id, name) }
}

pub spec fn keeps_patterns(before: Subscriptions, after: Subscriptions) -> Bool {
  every id: Int {
    every pattern: Pattern {
      after.is_subscribed(id, pattern) == before.is_subscribed(id, pattern)
    }
  }
}

pub spec fn keeps_members(before: Subscriptions, after: Subscriptions) -> Bool {
  every id: Int {
    every name: Name { after.is_member(id, name) == before.is_member(id, name) }
  }
}

pub spec fn keeps_other_clients(before: Subscriptions, after: Subscriptions, changed: Int) -> Bool {
  every id: Int {
    id == changed
      or ((every pattern: Pattern {
        after.is_subscribed(id, pattern) == before.is_subscribed(id, pattern)
      }) and every name: Name { after.is_member(id, name) == before.is_member(id, name) })
  }
}

pub spec fn keeps_other_burdens(before: Subscriptions, after: Subscriptions, changed: Int) -> Bool {
  every id: Int {
    every name: Name {
      id == changed or after.burden_of(id, name) == before.burden_of(id, name)
    }
  }
}

// Each member's burden is as it was, or zero if it's new.
pub spec fn carries_burdens(before: Subscriptions, after: Subscriptions) -> Bool {
  every id: Int {
    every name: Name {
      if after.burden_of(id, name) is some(burden) { burden == (before.burden_of(id, name) else 0) }
    }
  }
}

// Counts those of its groups too.
pub fn Subscriptions.pattern_count(self, id: Int) -> Size {
  own = @subscribers.get(id) else return 0
  own.patterns.size() + own.group_pattern_count
}

// Alone

// How much a new subscription would add to `size`.
fn Subscriptions.cost_to_subscribe(self, pattern: Pattern) -> Size {
  if @lone_interests.is_wanted(pattern) { return memory.for_place(pattern) }
  memory.for_place(pattern) + memory.for_pattern(pattern)
}

// Returns the cost of a subscription, or fails if it's refused. `room` is how much `size` may grow.
fn Subscriptions.check_subscribe(
  self,
  client: Int,
  pattern: Pattern,
  quota: Size,
  room: Size,
) -> Size fails Refusal {
  if @is_subscribed(client, pattern) { return 0 }
  if @pattern_count(client) >= quota { fail :over_quota }
  cost = @cost_to_subscribe(pattern)
  if cost > room { fail :out_of_memory }
  cost
}

// The most that `subscribe` would take, including any shared table that doubles.
pub fn Subscriptions.memory_to_subscribe(
  self,
  client: Int,
  pattern: Pattern,
  quota: Size,
  room: Size,
) -> Size {
  cost = @check_subscribe(client, pattern, quota, room) catch _ { 0 }
  if cost == 0 { 0 } else { cost + @lone_interests.growth_for([pattern]) }
}

pub fn Subscriptions.subscribe(edit self, client: Int, added: Pattern, quota: Size, room: Size)
    fails Refusal {
  claim succeeds
    == ((old self).is_subscribed(client, added)
      or ((old self).pattern_count(client) < quota and (old self).cost_to_subscribe(added) <= room))
  claim @size <= old @size + room
  claim every id: Int {
    every pattern: Pattern {
      @is_subscribed(id, pattern)
        == ((old self).is_subscribed(id, pattern)
          or (succeeds and id == client and pattern == added))
    }
  }

  claim keeps_members(old self, self) and identical(@groups, old @groups)

  @size += @check_subscribe(client, added, quota, room)
  if @is_subscribed(client, added) { return }
  @subscribers.get_or_insert(client, Subscriber {}).patterns.add(added)
  @lone_interests.add(added, client)
}

pub fn Subscriptions.unsubscribe(edit self, client: Int, removed: Pattern) {
  claim every id: Int {
    every pattern: Pattern {
      @is_subscribed(id, pattern)
        == ((old self).is_subscribed(id, pattern) and not (id == client and pattern == removed))
    }
  }

  claim keeps_members(old self, self) and identical(@groups, old @groups)
  claim @size <= old @size

  if not @is_subscribed(client, removed) { return }
  @subscribers.at_to_edit(client).patterns.remove(removed)
  @lone_interests.remove(removed, client)
  @size -= @cost_to_subscribe(removed)
}

// In a group

// How much a new membership would add to `size`. A group with no members still has its last one's
// place, so that a full bus can't shut out the next. Meanwhile that pays for its entry in
// `endings`.
fn Subscriptions.cost_to_join(self, name: Name, patterns: Set<Pattern>) -> Size {
  team = @groups.get(name) else return memory.for_place(name) + memory.for_group(name, patterns)
  if team.is_vacant() { 0 } else { memory.for_place(name) }
}

// Returns the cost of a membership, or fails if it's refused. `room` is how much `size` may grow.
fn Subscriptions.check_join(
  self,
  client: Int,
  name: Name,
  patterns: Set<Pattern>,
  quota: Size,
  room: Size,
) -> Size fails Refusal {
  if @groups.get(name) is some(team) and team.patterns.value != patterns { fail :patterns_differ }
  if @is_member(client, name) { return 0 }
  if @pattern_count(client) + patterns.size > quota { fail :over_quota }
  cost = @cost_to_join(name, patterns)
  if cost > room { fail :out_of_memory }
  cost
}

// The most that `join` would take, including any shared table that doubles.
pub fn Subscriptions.memory_to_join(
  self,
  client: Int,
  name: Name,
  patterns: Set<Pattern>,
  quota: Size,
  room: Size,
) -> Size {
  cost = @check_join(client, name, patterns, quota, room) catch _ { 0 }
  if cost == 0 { return 0 }
  if @groups.get(name) is some(team) { return cost + memory.for_doubling(team.size(), added: 1) }
  cost
    + memory.for_doubling(@groups.size(), added: 1)
    + @group_interests.growth_for(patterns.keys())
}

pub fn Subscriptions.join(
  edit self,
  client: Int,
  joined: Name,
  patterns: Set<Pattern>,
  limit: Limit?,
  quota: Size,
  room: Size,
) fails Refusal {
  claim (fails :patterns_differ)
    == ((old @groups).get(joined) is some(team) and team.patterns.value != patterns)
  claim if fails :over_quota { (old self).pattern_count(client) + patterns.size > quota }
  claim if fails :out_of_memory { (old self).cost_to_join(joined, patterns) > room }
  claim succeeds or fails :patterns_differ or fails :over_quota or fails :out_of_memory
  claim if (old self).is_member(client, joined) { succeeds or fails :patterns_differ }
  claim if end_of(old @groups, joined) is not none { never fails :out_of_memory }
  claim @size <= old @size + room
  claim every id: Int {
    every name: Name {
      @is_member(id, name)
        == ((old self).is_member(id, name) or (succeeds and id == client and name == joined))
    }
  }

  claim if succeeds {
    every pattern: Pattern {
      has_pattern(@groups, joined, pattern) == patterns.has(pattern)
    }
  }

  claim keeps_patterns(old self, self) and keeps_other_groups(old self, self, joined)
  claim keeps_other_burdens(old self, self, client) and carries_burdens(old self, self)
  claim if succeeds {
    @burden_of(client, joined) == ((old self).burden_of(client, joined) else 0)
  }

  claim if succeeds and limit is not none {
    @groups.get(joined) is some(team) and team.limit_of(client) == limit
  }

  @size += @check_join(client, joined, patterns, quota, room)
  if edit @groups.get_to_edit(joined) is some(team) {
    was_member = team.has(client)
    if team.ends_at is some(due) { @endings.remove(Ending { due, group: Frozen.of(joined) }) }
    team.join(client, limit)
    if not team.is_settled() { @unsettled.add(joined) }
    if was_member { return }
  } else {
    @groups.put(joined, Group.new(copy patterns, founder: client, limit))
    @group_interests.add_all(patterns, joined)
  }

  edit own = @subscribers.get_or_insert(client, Subscriber {})
  own.groups.add(joined)
  own.group_pattern_count += patterns.size
}

pub fn Subscriptions.set_limit(edit self, client: Int, name: Name, limit: Limit?) {
  require @is_member(client, name)
  claim keeps_patterns(old self, self) and keeps_members(old self, self)
  claim carries_burdens(old self, self)

  edit team = @groups.at_to_edit(name)
  team.set_limit(client, limit)
  if not team.is_settled() { @unsettled.add(name) }
}

// See `Group.set_aside`. Call `put_back` in the same change, and before any member leaves.
pub fn Subscriptions.set_aside(edit self, name: Name) -> Holding {
  claim keeps_patterns(old self, self) and keeps_members(old self, self)
  claim carries_burdens(old self, self)

  @groups.at_to_edit(name).set_aside()
}

pub fn Subscriptions.put_back(edit self, name: Name, take held: Holding, newcomers: [Int]) {
  claim keeps_patterns(old self, self) and keeps_members(old self, self)
  claim carries_burdens(old self, self)

  @groups.at_to_edit(name).put_back(held, newcomers)
  @unsettled.add(name)
}

pub fn Subscriptions.keep(edit self, client: Int, name: Name, time: Duration) fails Refusal {
  claim succeeds == (old self).is_member(client, name)
  claim if succeeds { @groups.get(name) is some(team) and team.keep_time == time }
  claim if fails { identical(self, old self) }
  claim keeps_patterns(old self, self) and keeps_members(old self, self)
  claim keeps_other_groups(old self, self, name)

  if not @is_member(client, name) { fail :not_a_member }
  @groups.at_to_edit(name).keep_for(time)
}

pub fn Subscriptions.leave(edit self, client: Int, left: Name, now: MonotonicTime) {
  claim every id: Int {
    every name: Name {
      @is_member(id, name)
        == ((old self).is_member(id, name) and not (id == client and name == left))
    }
  }

  claim keeps_patterns(old self, self) and keeps_other_groups(old self, self, left)
  claim keeps_other_burdens(old self, self, client) and carries_burdens(old self, self)
  claim if @groups.has(left) { (old @groups).has(left) }
  claim @size <= old @size

  // The last member leaves the group with all that it holds, for just the time that was set.
  claim if (old @groups).get(left) is some(was) and was.has(client) and not was.has_others(client) {
    due = now + was.keep_time
    match @groups.get(left) {
      some(kept) => now < due and kept.ends_at == due and identical(kept.held, was.held)
      none => due <= now
    }
  }

  if not @is_member(client, left) { return }
  edit own = @subscribers.at_to_edit(client)
  edit team = @groups.at_to_edit(left)
  own.groups.remove(left)
  own.group_pattern_count -= team.patterns.size

  if team.has_others(client) {
    @size -= memory.for_place(left)
    if team.held.has(client) { @unsettled.add(left) }
    return team.leave(client)
  }

  due = team.vacate(now)
  @endings.add(Ending { due, group: Frozen.of(left) })
  if due <= now { @end_group(left) }
}

// Of the groups that have no members, the one that's due to end first.
pub fn Subscriptions.next_ending(self) -> Ending? {
  claim if result is some(next) { end_of(@groups, next.group.value) == next.due }
  claim every name: Name {
    if end_of(@groups, name) is some(due) { result is some(next) and next.due <= due }
  }

  prove every name: Name {
    if end_of(@groups, name) is some(due) { @endings.has(Ending { due, group: Frozen.of(name) }) }
  }

  @endings.first()
}

// Does nothing unless the group exists and has no members.
pub fn Subscriptions.end_group(edit self, ended: Name) {
  claim if end_of(old @groups, ended) is none {
    identical(self, old self)
  } else {
    not @groups.has(ended)
  }

  claim keeps_patterns(old self, self) and keeps_members(old self, self)
  claim keeps_other_groups(old self, self, ended) and @size <= old @size

  team = @groups.get(ended) else return
  due = team.ends_at else return
  @size -= memory.for_place(ended) + memory.for_group(ended, team.patterns.value)
  @held_size -= team.held.size()
  @group_interests.remove_all(team.patterns.value, ended)
  @endings.remove(Ending { due, group: Frozen.of(ended) })
  @groups.remove(ended)
}

pub fn Subscriptions.acknowledge(edit self, client: Int, name: Name) fails Refusal {
  claim succeeds == ((old self).burden_of(client, name) is some(burden) and burden > 0)
  claim keeps_patterns(old self, self) and keeps_members(old self, self)
  claim keeps_other_groups(old self, self, name)
  claim if (old @groups).get(name) is some(was) and @groups.get(name) is some(now) {
    group.is_burden_changed(was, now, client, if succeeds { -1 } else { 0 })
  }

  if not @is_member(client, name) { fail :not_a_member }
  edit team = @groups.at_to_edit(name)
  if not team.acknowledge(client) { fail :nothing_to_ack }
  if team.has_work_for(client) { @unsettled.add(name) }
}

// Hands out some of a group's waiting copies. It stays in `unsettled` while any more can go.
pub fn Subscriptions.hand_out(edit self, name: Name, is_live: fn(Held) -> Bool) -> List<Handover> {
  require @unsettled.has(name)
  claim is_handed_out(old self, self, name, result)
  claim every each in result { is_live(each.held.value) }
  claim keeps_patterns(old self, self) and keeps_members(old self, self)

  edit team = @groups.get_to_edit(name) else {
    @unsettled.remove(name)
    return []
  }

  @held_size -= team.held.size()
  handed = team.hand_out(is_live)
  @held_size += team.held.size()
  if team.is_settled() { @unsettled.remove(name) }
  handed
}

pub spec fn is_handed_out(
  before: Subscriptions,
  after: Subscriptions,
  name: Name,
  handed: [Handover],
) -> Bool {
  was = before.groups.get(name) else return handed.is_empty()
  after.groups.get(name) is some(now)
    and group.is_handed(was, now, handed)
    and keeps_other_groups(before, after, name)
}

// Drops any of a group's waiting copies that have these serials.
pub fn Subscriptions.withdraw(edit self, name: Name, serials: [Int]) {
  claim keeps_patterns(old self, self) and keeps_members(old self, self)

  edit team = @groups.get_to_edit(name) else return
  @held_size -= team.held.size()
  team.withdraw(serials.sorted())
  @held_size += team.held.size()
}

// Returns the members that were too slow for it. A group that has none ends.
pub fn Subscriptions.drop_largest_backlog(edit self, name: Name) -> List<Int> {
  claim keeps_patterns(old self, self) and keeps_members(old self, self)

  edit team = @groups.get_to_edit(name) else return []
  if team.is_vacant() {
    @end_group(name)
    return []
  }

  @held_size -= team.largest_backlog_size()
  team.drop_largest_backlog()
}

// Settles a group by dropping all that it holds.
pub fn Subscriptions.drop_all(edit self, name: Name) {
  claim keeps_patterns(old self, self) and keeps_members(old self, self)

  @unsettled.remove(name)
  edit team = @groups.get_to_edit(name) else return
  @held_size -= team.held.size()
  team.drop_all()
}

// The group that has the largest backlog of all, and that backlog's size.
pub fn Subscriptions.largest_backlog(self) -> (Name, Size)? {
  if @held_size == 0 { return none }
  var largest: (Name, Size)? = none
  @groups.each((name, team) => {
    size = team.largest_backlog_size()
    if size > (largest?.1 else 0) { largest = (copy name, size) }
  })

  largest
}

// Groups with no members whose backlogs are over `size`, and as large as any that isn't listed. The
// largest is first.
pub fn Subscriptions.largest_vacant_groups(self, size: Size) -> List<Name> {
  if @endings.first() is none { return [] }
  var least = size + 1, found = Heap<(Size, Name)>()
  @groups.each((name, team) => {
    own = team.largest_backlog_size()
    if not team.is_vacant() {
      least = max(least, own)
    } else if own >= least and (found.size < max_ranked or own > (found.peek()?.0 else 0)) {
      found.push((own, copy name), is_smaller)
      if found.size > max_ranked { _ = found.pop(is_smaller) }
    }
  })

  found.unordered().filter(each => each.0 >= least).sorted_by(each => -each.0).map(each => each.1)
}

fn is_smaller(a: (Size, Name), b: (Size, Name)) -> Bool { a.0 < b.0 }

spec fn keeps_other_groups(before: Subscriptions, after: Subscriptions, changed: Name) -> Bool {
  every name: Name {
    name == changed or identical(after.groups.get(name), before.groups.get(name))
  }
}

// Clients that are going

pub fn Subscriptions.is_going(self, id: Int) -> Bool { @going.has(id) }

pub fn Subscriptions.mark_as_going(edit self, client: Int) {
  claim every id: Int { @is_going(id) == (id == client or (old self).is_going(id)) }

  _ = @going.edit_value(ids => ids.add(client))
}

pub fn Subscriptions.is_anyone_going(self) -> Bool {
  claim result or every id: Int { not @is_going(id) }

  not @going.is_empty()
}

// Whether a group has no member that's going and could be handed a copy.
pub spec fn Subscriptions.spares_going(self, name: Name) -> Bool {
  every id: Int {
    not (@is_going(id) and @groups.get(name) is some(team) and team.has_room(id))
  }
}

// A group's members that are going, and whose `Group.cost_to_leave` is no more than this.
pub fn Subscriptions.stragglers(self, name: Name, max_cost: Size) -> List<Int> {
  claim if result.is_empty() { @spares_going(name) }
  claim every id in result { @is_going(id) }

  if not @is_anyone_going() { return [] }
  team = @groups.get(name) else return []
  is_cheap = team.held.count() <= max_cost
  team.members_where((id, _) => is_cheap or team.has_room(id)).filter(id => @is_going(id))
}

// Ends all of a client's subscriptions, and nobody else's.
pub fn Subscriptions.remove(edit self, client: Int, now: MonotonicTime) {
  claim every id: Int {
    every pattern: Pattern {
      @is_subscribed(id, pattern) == (id != client and (old self).is_subscribed(id, pattern))
    }
  }

  claim every id: Int {
    every name: Name {
      @is_member(id, name) == (id != client and (old self).is_member(id, name))
    }
  }

  claim keeps_other_burdens(old self, self, client) and @size <= old @size
  claim every id: Int { @is_going(id) == (id != client and (old self).is_going(id)) }

  if @is_going(client) { _ = @going.edit_value(ids => ids.swap_remove(client)) }
  own = @subscribers.get(client) else return
  patterns = own.patterns.keys()
  names = own.groups.keys()
  for at, removed in patterns {
    invariant keeps_members(old self, self) and identical(@groups, old @groups)
    invariant every id: Int {
      every pattern: Pattern {
        @is_subscribed(id, pattern)
          == ((old self).is_subscribed(id, pattern)
            and not (id == client and patterns[..at].has(pattern)))
      }
    }

    @unsubscribe(client, removed)
  }

  spec before = self
  for at, left in names {
    invariant keeps_patterns(before, self) and keeps_group_patterns(before.groups, @groups)
    invariant every id: Int {
      every name: Name {
        @is_member(id, name)
          == (before.is_member(id, name) and not (id == client and names[..at].has(name)))
      }
    }

    @leave(client, left, now)
  }

  @subscribers.remove(client)
}

// Each of a client's groups, with `Group.cost_to_leave`. The cheapest is first.
pub fn Subscriptions.costs_to_leave(self, client: Int) -> List<(Size, Name)> {
  own = @subscribers.get(client) else return []
  own.groups.keys().map(name => (@groups.at(name).cost_to_leave(client), copy name)).sorted()
}

// Ends some of a client's subscriptions, for about this cost, but none of its groups that would
// cost more than `max_group_cost`. Returns true if only those are left.
pub fn Subscriptions.shed(
  edit self,
  client: Int,
  cost: Size,
  max_group_cost: Size,
  now: MonotonicTime,
) -> Bool {
  claim keeps_other_clients(old self, self, client) and @size <= old @size
  claim if @includes(client) { (old self).includes(client) }

  patterns = (@subscribers.get(client) else return true).patterns.keys()
  var left = cost - patterns.size
  for each in patterns { @unsubscribe(client, each) }
  for (group_cost, name) in @costs_to_leave(client) {
    if group_cost > max_group_cost { break }
    if left < 0 { return false }
    left -= group_cost + @groups.at(name).patterns.size
    @leave(client, name, now)
  }

  true
}

// Messages

// Whether one of the client's own patterns matches, and it isn't going.
pub spec fn Subscriptions.client_wants(self, id: Int, topic: Subject) -> Bool {
  not @is_going(id)
    and any pattern: Pattern { @is_subscribed(id, pattern) and matches(pattern, topic) }
}

pub spec fn Subscriptions.group_wants(self, name: Name, topic: Subject) -> Bool {
  any pattern: Pattern {
    has_pattern(@groups, name, pattern) and matches(pattern, topic)
  }
}

pub spec fn Subscriptions.nobody_wants(self, topic: Subject) -> Bool {
  (every id: Int { not @client_wants(id, topic) })
    and every name: Name { not @group_wants(name, topic) }
}

// Rule 5 of NOTES.md: no client subscribes to it, alone or in a group.
pub spec fn Subscriptions.nobody_hears(self, topic: Subject) -> Bool {
  every id: Int {
    not @client_wants(id, topic)
      and every name: Name { not (@is_member(id, name) and @group_wants(name, topic)) }
  }
}

fn Subscriptions.audience(self, topic: Subject) -> (Set<Int>, Set<Name>) {
  claim every id: Int { result.0.has(id) == @client_wants(id, topic) }
  claim every name: Name { result.1.has(name) == @group_wants(name, topic) }
  claim (result.0.is_empty() and result.1.is_empty()) == @nobody_wants(topic)

  var listeners = @lone_interests.matching(topic)
  if @is_anyone_going() { listeners.retain(id => not @is_going(id)) }
  names = @groups_for(topic)
  prove if not listeners.is_empty() { @client_wants(listeners.keys()[0], topic) }
  prove if not names.is_empty() { @group_wants(names.keys()[0], topic) }
  (listeners, names)
}

pub fn Subscriptions.is_unheard(self, topic: Subject) -> Bool {
  claim result == @nobody_hears(topic)

  (listeners, names) = @audience(topic)
  prove every name: Name {
    if @groups.get(name) is some(team) and not team.is_vacant() {
      any id: Int { @is_member(id, name) }
    }
  }

  prove every name: Name {
    if names.has(name) and not @groups.at(name).is_vacant() { not @nobody_hears(topic) }
  }

  listeners.is_empty() and names.all(name => @groups.at(name).is_vacant())
}

// No more groups than this would get a copy.
pub fn Subscriptions.most_groups_for(self, topic: Subject) -> Int {
  min(@group_interests.count_matches(topic), @groups.size())
}

// The groups that would get a copy.
pub fn Subscriptions.groups_for(self, topic: Subject) -> Set<Name> {
  claim every name: Name { result.has(name) == @group_wants(name, topic) }

  @group_interests.matching(topic)
}

// Rules 1 to 4 of NOTES.md: who gets the copies of one message, and whose burdens grow.
pub spec fn is_routed(
  before: Subscriptions,
  after: Subscriptions,
  sent: Frozen<Message>,
  number: QuestionId?,
  recipients: [Recipient],
) -> Bool {
  topic = sent.subject
  (every id: Int {
    lone_copies(recipients, id) == one_if(before.client_wants(id, topic))
  })
    and (every name: Name {
      group_copies(recipients, name) == one_if(before.group_wants(name, topic))
    })
    and (every each in recipients {
      went_to_the_right_member(each, sent, number, before.groups, after.groups)
    })
    and every name: Name {
      before.group_wants(name, topic) or identical(after.groups.get(name), before.groups.get(name))
    }
}

// Whether each group that would get a copy `spares_going`.
pub spec fn Subscriptions.spares_going_on(self, topic: Subject) -> Bool {
  every name: Name {
    if @group_wants(name, topic) { @spares_going(name) }
  }
}

// Decides who gets a message, or the question with this number. Each group adds it to the burden of
// the member that's chosen, or holds it.
pub fn Subscriptions.route(
  edit self,
  sent: Frozen<Message>,
  number: QuestionId?,
) -> List<Recipient> {
  claim is_routed(old self, self, sent, number, result)
  claim result.is_empty() == (old self).nobody_wants(sent.subject)
  claim if (old self).spares_going_on(sent.subject) {
    every each in result {
      if each.client is some(id) { not @is_going(id) }
    }
  }

  claim keeps_patterns(old self, self) and keeps_members(old self, self)

  (listeners, names) = @audience(sent.subject)
  @last_serial += 1
  recipients = copies.share_out(listeners, names, sent, number, @last_serial, edit @groups)
  for each in recipients {
    if each.client is none { @held_size += Event.message(each.group, sent).size() }
  }

  recipients
}
