// Who gets the copies of one message.
import shared_state { Table }
import ./group { Group }
import ./subject { Name }

// The client that gets one copy, and the group that it gets it for, if any.
pub data Recipient { client: Int, group: Name? }

// Gives one copy to each listener and one to each named group, whose chosen member's burden grows.
pub fn share_out(
  listeners: Set<Int>,
  names: Set<Name>,
  key: Name?,
  edit groups: Table<Name, Group>,
) -> List<Recipient> {
  claim result.size == listeners.size + names.size
  claim every id: Int { lone_copies(result, id) == one_if(listeners.has(id)) }
  claim every name: Name { group_copies(result, name) == one_if(names.has(name)) }
  claim every name: Name { is_same_group((old groups).get(name), groups.get(name)) }

  var recipients = List<Recipient>()
  for client in listeners {
    invariant every id: Int {
      lone_copies(recipients, id) == one_if(listeners.has(id) and not _rest.has(id))
    }

    recipients.push(Recipient { client, group: none })
  }

  for team in names {
    invariant every name: Name { is_same_group((old groups).get(name), groups.get(name)) }
    invariant every name: Name {
      group_copies(recipients, name) == one_if(names.has(name) and not _rest.has(name))
    }

    recipients.push(Recipient { client: groups.at_to_edit(team).assign(key), group: team })
  }

  recipients
}

spec fn one_if(is_wanted: Bool) -> Int {
  if is_wanted { 1 } else { 0 }
}

spec fn lone_copies(recipients: [Recipient], id: Int) -> Int {
  recipients.count(each => each.group is none and each.client == id)
}

spec fn group_copies(recipients: [Recipient], name: Name) -> Int {
  recipients.count(each => each.group == name)
}

spec fn is_same_group(before: Group?, after: Group?) -> Bool {
  match (before, after) {
    (some(was), some(now)) => identical(now.patterns, was.patterns)
      and every id: Int { now.has(id) == was.has(id) }
    (none, none) => true
    else => false
  }
}
