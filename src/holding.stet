// All the copies that one group holds.
import ./backlog { Backlog, Held, Index, copies_of }
import ./event { QuestionId }
import ./message { Message }
import ./subject { Name }

// Whose backlog a copy is in: the member that holds its key, or none if it has no key.
pub type Owner = Int?

pub data Entry { owner: Owner, copies: Frozen<Backlog> }

// A Map would cost too much in each of many small groups.
pub type Holding { pub readonly backlogs: List<Entry> = [] }
  claim every later, each in @backlogs {
    every earlier in 0..later { @backlogs[earlier].owner != each.owner }
  }

pub fn Holding.new() -> Holding {
  claim every owner: Owner { not result.has(owner) }

  Holding {}
}

fn Holding.backlog_of(self, owner: Owner) -> Frozen<Backlog>? {
  @backlogs.first_where(each => each.owner == owner)?.copies
}

// Earliest first.
pub spec fn Holding.copies_for(self, owner: Owner) -> [Held] { copies_of(@backlog_of(owner)) }

pub fn Holding.has(self, owner: Owner) -> Bool {
  claim result == (@backlog_of(owner) is not none) and result == not @copies_for(owner).is_empty()

  @backlogs.any(each => each.owner == owner)
}

pub fn Holding.first_serial(self, owner: Owner) -> Int? { @backlog_of(owner)?.first_serial }

pub fn Holding.count(self) -> Size { @backlogs.sum(each => each.copies.count) }

pub fn Holding.count_for(self, owner: Owner) -> Size { @backlog_of(owner)?.count else 0 }

pub fn Holding.size(self) -> Size { @backlogs.sum(each => each.copies.size) }

// Of those that tie, it's the one with the earliest copy.
pub fn Holding.largest(self) -> read Entry? {
  @backlogs.min_by(each => (-each.copies.size, each.copies.first_serial))
}

fn Holding.put(edit self, owner: Owner, tree: Frozen<Backlog>?) {
  claim identical(@backlog_of(owner), tree) and keeps_other_backlogs(old self, self, owner)

  if @backlogs.find_where(each => each.owner == owner) is some(at) { @backlogs.swap_remove(at) }
  if tree is some(copies) { @backlogs.push(Entry { owner, copies }) }
}

pub fn Holding.add(edit self, owner: Owner, added: Held) {
  claim is_added(old self, self, owner, added.sent, added.question)

  @put(owner, backlog.extended(@backlog_of(owner), [Frozen.of(added)]))
}

// One copy of this message or question has been added to the end of the backlog, and that's all.
pub spec fn is_added(
  before: Holding,
  after: Holding,
  owner: Owner,
  sent: Frozen<Message>,
  number: QuestionId?,
) -> Bool {
  last = after.copies_for(owner).last() else return false
  last.sent == sent
    and last.question == number
    and identical(after.copies_for(owner), before.copies_for(owner) + [last])
    and keeps_other_backlogs(before, after, owner)
}

pub spec fn keeps_other_backlogs(before: Holding, after: Holding, changed: Owner) -> Bool {
  every owner: Owner {
    owner == changed or identical(after.backlog_of(owner), before.backlog_of(owner))
  }
}

pub fn Holding.take_first(edit self, owner: Owner) -> Frozen<Held>? {
  claim keeps_other_backlogs(old self, self, owner)
  claim match result {
    some(first) => identical([first] + @copies_for(owner), (old self).copies_for(owner))
    none => not (old self).has(owner) and not @has(owner)
  }

  (first, rest) = backlog.split_first(try @backlog_of(owner))
  @put(owner, rest)
  first
}

pub fn Holding.drop_backlog(edit self, owner: Owner) { @put(owner, none) }

// For one copy. Looking in a backlog takes far less than removing from it.
pub fn Holding.cost_to_withdraw(self) -> Size { 1 + @backlogs.size / 16 }

// Drops any copies that have these serials. It looks in each backlog, so pass many at once.
pub fn Holding.withdraw(edit self, serials: [Int]) {
  proved require serials.is_sorted()
  claim every owner: Owner {
    identical(
      @copies_for(owner),
      (old self).copies_for(owner).filter(each => not serials.has(each.serial)),
    )
  }

  entries = copy @backlogs
  for at, entry in entries {
    invariant every later in at..entries.size {
      identical(@backlog_of(entries[later].owner), entries[later].copies)
    }

    invariant every owner: Owner {
      entries[at..].any(each => each.owner == owner)
        or identical(
          @copies_for(owner),
          (old self).copies_for(owner).filter(each => not serials.has(each.serial)),
        )
    }

    rest = backlog.without(entry.copies, serials)
    if rest?.count != entry.copies.count { @put(entry.owner, rest) }
  }
}

// Moves each copy that has a key to the backlog of `new_holder(its holder so far, its key)`.
pub fn Holding.refile(edit self, new_holder: fn(Int, Name) -> Int) {
  var index = Index(), shares = Map<Int, List<Int>>(), changed = Set<Int>()
  for each in @backlogs {
    holder = each.owner else continue
    var places = List<Int>()
    index.add(each.copies, edit places)
    for place in places {
      heir = new_holder(holder, index.at(place).sent.key else panic("it's filed by its key"))
      shares.get_or_insert(heir, []).push(place)
      if heir != holder { changed.extend([holder, heir]) }
    }
  }

  for holder in changed {
    @put(holder, index.gather(shares.swap_remove(holder) else []))
  }
}
