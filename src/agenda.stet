// The simulation's future. Events that are due together come out in the order that they were added,
// so a seed always gives the same run.
import ./sheet { Millis }

type Entry<T> { at: Millis, order: Int, event: T }

pub type Agenda<T> { entries: Heap<Entry<T>>, added: Int = 0 }

pub fn Agenda.new<T>() -> Agenda<T> { Agenda { entries: Heap() } }

pub fn Agenda.add(edit self, at: Millis, take event: T) {
  @entries.push(Entry { at, order: @added, event }, (a, b) => a.is_before(b))
  @added += 1
}

pub fn Agenda.next(edit self) -> (Millis, T)? {
  Entry { at, event, .. } = take try @entries.pop((a, b) => a.is_before(b))
  (at, event)
}

fn Entry.is_before(self, other: Entry<T>) -> Bool { (@at, @order) < (other.at, other.order) }

test "events come out by time, and then in the order they were added" (times: List<u8>) {
  var agenda = Agenda<Int>(), expected = List<(Int, Int)>()
  for order, at in times {
    agenda.add(at, order)
    expected.push((Int(at), order))
  }

  for due in expected.sorted() { expect agenda.next() == due }
  expect agenda.next() is none
}
