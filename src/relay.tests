// The proof would be worth little if a Relay never moved its exam.
import ./fixtures { north, worked_on }
import ./protocol { Report }

// Charu has done some work in room 0, and lost her desk. No room of the three has one for her.
fn charu_waiting() -> Relay {
  var ledger = north()
  sheet = worked_on(ledger.records[2].sheet, :d)
  _ = ledger.save(2, Report { boot: 0, term: 1, sent_at: 0, sheet })
  ledger.interrupt(2)
  Relay([ledger, Ledger([], Set()), Ledger([], Set())], 2, 0)
}

fn Relay.holders(self) -> List<Int> {
  [0, 1, 2].filter(room => @servers[room].ledger.records.get(2)?.custody.is_held() == true)
}

// Ticks each room, and delivers all that has ever been sent, the newest first.
fn Relay.flush(edit self) {
  for room in 0..3 { @use_server(room, 0, :timer) }
  for number in reverse 0..@sent.size { @deliver_from_next_room(number) }
}

fn Relay.deliver_from_next_room(edit self, number: Int) {
  if @sent[number] is :letter(to, _) { @deliver(number, (to + 1) % 3, 0) }
}

test "an exam goes round three rooms and back, though every old letter comes again" {
  var relay = charu_waiting()
  start = copy relay.newest
  for (from, to) in [(0, 1), (1, 2), (2, 0)] {
    relay.use_server(from, 0, :letter(to, :vacancy(2, true)))
    expect relay.holders().is_empty()
    relay.restart(from)
    relay.flush()
    expect relay.holders() == [to]
  }

  expect relay.servers[0].ledger.records[2].as_transfer() == Transfer { ..start, hops: 3 }
}

type Room = Int where 0 <= it <= 2
type Step = offer(from: Room, to: Room) | tick(Room) | restart(Room) | deliver(u8)

test "whatever the rooms do at once, one of them ends up with the exam" (steps: List<Step>) {
  var relay = charu_waiting()
  start = copy relay.newest
  for step in steps {
    match step {
      :offer(from, to) => if from != to {
        relay.use_server(to, 0, :letter(from, :vacancy(2, true)))
      }
      :tick(room) => relay.use_server(room, 0, :timer)
      :restart(room) => relay.restart(room)
      :deliver(pick) => if not relay.sent.is_empty() {
        relay.deliver_from_next_room(Int(pick) % relay.sent.size)
      }
    }

    expect relay.holders().size <= 1
  }

  relay.flush()
  [holder] = relay.holders() else panic("exactly one room has the exam")
  kept = relay.servers[holder].ledger.records[2]
  expect kept.sheet == start.sheet and kept.candidate == start.candidate
}
