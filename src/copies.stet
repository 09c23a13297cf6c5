// Who gets the copies of one message.
import shared_state { Table }
import ./backlog { Held }
import ./event { Event, QuestionId }
import ./group { Group }
import ./message { Message }
import ./subject { Name }

// The client that gets one copy, and the group that it gets it for, if any. A copy that waits in
// its group has no client.
pub data Recipient { client: Int?, group: Frozen<Name>? }

// Gives one copy to each listener and one to each named group, which hands it out or holds it.
pub fn share_out(
  listeners: Set<Int>,
  names: Set<Name>,
  sent: Frozen<Message>,
  number: QuestionId?,
  serial: Int,
  edit groups: Table<Name, Group>,
) -> List<Recipient> {
  claim result.size == listeners.size + names.size
  claim every id: Int { lone_copies(result, id) == one_if(listeners.has(id)) }
  claim every name: Name { group_copies(result, name) == one_if(names.has(name)) }
  claim every name: Name { is_same_group((old groups).get(name), groups.get(name)) }
  claim every each in result {
    went_to_the_right_member(each, sent, number, old groups, groups)
  }

  claim every name: Name {
    names.has(name) or identical(groups.get(name), (old groups).get(name))
  }

  var recipients = List<Recipient>()
  for client in listeners {
    invariant every each in recipients { each.group is none and each.client is not none }
    invariant every id: Int {
      lone_copies(recipients, id) == one_if(listeners.has(id) and not _rest.has(id))
    }

    recipients.push(Recipient { client, group: none })
  }

  for team in names {
    invariant every each in recipients {
      went_to_the_right_member(each, sent, number, old groups, groups)
    }

    invariant every each in recipients {
      if each.group is some(name) { not _rest.has(name.value) }
    }

    invariant every name: Name {
      (names.has(name) and not _rest.has(name))
        or identical(groups.get(name), (old groups).get(name))
    }

    invariant every name: Name { is_same_group((old groups).get(name), groups.get(name)) }
    invariant every name: Name {
      group_copies(recipients, name) == one_if(names.has(name) and not _rest.has(name))
    }

    via = Frozen.of(team)
    offered = Held { serial, size: Event.message(via, sent).size(), question: number, sent }
    recipients.push(Recipient { client: groups.at_to_edit(team).assign(offered), group: via })
  }

  recipients
}

// If the copy is for a group, then it goes to the member that the group should choose, or waits.
pub spec fn went_to_the_right_member(
  each: Recipient,
  sent: Frozen<Message>,
  number: QuestionId?,
  before: Table<Name, Group>,
  after: Table<Name, Group>,
) -> Bool {
  name = each.group?.value else return each.client is not none
  before.get(name) is some(was)
    and after.get(name) is some(now)
    and group.is_assigned(was, now, sent, number, each.client)
}

pub spec fn one_if(is_wanted: Bool) -> Int {
  if is_wanted { 1 } else { 0 }
}

pub spec fn lone_copies(recipients: [Recipient], id: Int) -> Int {
  recipients.count(each => each.group is none and each.client == id)
}

pub spec fn group_copies(recipients: [Recipient], name: Name) -> Int {
  recipients.count(each => each.group?.value == name)
}

spec fn is_same_group(before: Group?, after: Group?) -> Bool {
  match (before, after) {
    (some(was), some(now)) => identical(now.patterns, was.patterns)
      and now.ends_at == was.ends_at
      and (if was.nothing_can_go() { now.nothing_can_go() })
      and every id: Int { now.has(id) == was.has(id) }
    (none, none) => true
    else => false
  }
}
