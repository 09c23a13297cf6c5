// Who wants which subjects.
import shared_state { KeyQueue, Table, Visitor }
import ./subject { Subject }

pub type Interests<S: Key + Copy + Owned> { subscribers: Table<Text, KeyQueue<S>> = Table() }

pub fn Interests.new<S: Key + Copy + Owned>() -> Interests<S> { Interests {} }

pub fn Interests.visit_tables(edit self, edit visitor: Visitor) {
  @subscribers.visit_with_rows(edit visitor, KeyQueue.visit)
}

pub fn Interests.add(edit self, topic: Subject, subscriber: S) {
  @subscribers.get_or_insert(topic, KeyQueue()).push_back(subscriber)
}

pub fn Interests.remove(edit self, topic: Subject, subscriber: S) {
  edit subscribers = @subscribers.at_to_edit(topic)
  subscribers.remove(subscriber)
  if subscribers.is_empty() { @subscribers.remove(topic) }
}

pub fn Interests.matching(self, topic: Subject) -> Set<S> {
  Set.of(@subscribers.get(topic)?.keys() else [])
}
