// Proves what the rooms keep together as they pass an exam around.
//
// A Relay holds any number of real Servers, and every message that they have ever sent. It follows
// one exam, which can be any. As in link.stet, its methods are all the things that can happen, a
// letter can be delivered at any time and any number of times, and the command never runs this
// code.
//
// The promises are the claims of the lemmas. Those of the type are what it takes to prove them.
import ./ledger { Ledger, Record }
import ./protocol { Letter, Transfer }
import ./server { Input, Message, Server }
import ./sheet { Millis, carries_on }

// `home` is the room that has the exam or is being sent it, and `sender` is the last that had it.
pub type Relay {
  servers: List<Server>,
  sent: List<Message> = [],
  newest: Transfer,
  home: Int,
  sender: Int,
}
  claim @has_arrived()
    or (@sender != @home
      and @record_in(@sender) is some(record)
      and record.custody == :leaving(@home)
      and record.matches(@newest))
  claim every room in 0..@servers.size {
    if @record_in(room) is some(record) { @accounts_for(room, record) }
  }
  claim every message in @sent {
    if message is :letter(to, letter) { @is_harmless(to, letter) }
  }

// The exam starts in the room `home`, and no other has heard of it.
pub fn Relay.new(ledgers: [Ledger], candidate: Int, home: Int) -> Relay {
  require ledgers[home].records[candidate].custody.is_held()
  require every room, ledger in ledgers { room == home or not ledger.records.has(candidate) }

  newest = ledgers[home].records[candidate].as_transfer()
  Relay { servers: ledgers.map(ledger => Server(ledger)), newest, home, sender: home }
}

// A room that's in charge of the exam is the only one. It has all the work that any room has ever
// saved, with the same needs and variant.
pub proof fn one_room_has_it_all(relay: Relay, room: Int, other: Int) {
  claim if room != other
      and relay.record_in(room) is some(held)
      and held.custody.is_held()
      and relay.record_in(other) is some(left) {
    not left.custody.is_held()
      and carries_on(left.sheet, held.sheet)
      and left.candidate == held.candidate
  }
}

// If no room is in charge of the exam, one is still sending it to a room that will take it.
pub proof fn it_is_never_dropped(relay: Relay) {
  claim (relay.record_in(relay.home) is some(record) and record.custody.is_held())
    or (relay.record_in(relay.sender) is some(record)
      and record.custody == :leaving(relay.home)
      and not relay.has_had(relay.home, record.hops))
}

// Nothing that a room has sent can fail the checks in `Ledger.enroll`, and so stop a server.
pub proof fn it_returns_in_good_order(relay: Relay) {
  claim every message in relay.sent {
    if message is :letter(to, :handover(transfer))
        and transfer.candidate.id == relay.newest.candidate.id
        and relay.record_in(to) is some(was)
        and was.hops < transfer.hops {
      not was.custody.is_held()
        and carries_on(was.sheet, transfer.sheet)
        and was.candidate == transfer.candidate
    }
  }
}

// A timer, any report at all, or a letter that's neither a handover nor a receipt.
pub fn Relay.use_server(edit self, room: Int, now: Millis, input: Input) {
  require if input is :letter(from, letter) {
    from != room
      and letter is :seeking(_) | :waiting_for_own_desks(_) | :vacancy(_, _) | :declined(_)
  }

  @step(room, now, input)
}

pub fn Relay.deliver(edit self, number: Int, from: Int, now: Millis) {
  if @sent[number] is :letter(to, letter) and to != from { @step(to, now, :letter(from, letter)) }
}

pub fn Relay.restart(edit self, room: Int) { @servers[room].restart() }

fn Relay.step(edit self, room: Int, now: Millis, input: Input) {
  proved require if input is :letter(from, letter) { from != room and @is_harmless(room, letter) }

  id = @newest.candidate.id
  was_held = @servers[room].ledger.records.get(id) is some(was) and was.custody.is_held()
  @sent += @servers[room].handle(now, input).messages
  if not was_held { return }

  record = @servers[room].ledger.records[id]
  @newest = record.as_transfer()
  @sender = room
  if record.custody is :leaving(to) { @home = to }
}

spec fn Relay.record_in(self, room: Int) -> Record? {
  @servers.get(room)?.ledger.records.get(@newest.candidate.id)
}

// The room would take a handover with this count for a repeat.
spec fn Relay.has_had(self, room: Int, hops: Int) -> Bool {
  @record_in(room) is some(record) and record.hops >= hops
}

spec fn Relay.has_arrived(self) -> Bool { @has_had(@home, @newest.hops) }

spec fn Relay.was_delivered(self, to: Int, hops: Int) -> Bool {
  @has_had(to, hops) and (hops < @newest.hops or to == @home)
}

spec fn Relay.accounts_for(self, room: Int, record: Record) -> Bool {
  record.candidate == @newest.candidate
    and carries_on(record.sheet, @newest.sheet)
    and record.hops <= @newest.hops
    and record.custody.is_held() == (room == @home and record.hops == @newest.hops)
    and (if record.custody.is_held() { record.matches(@newest) })
    and (if record.custody is :leaving(to) {
      @was_delivered(to, record.hops) or (to == @home and record.matches(@newest))
    })
}

// A handover is either the newest or known to be a repeat, and a receipt is for one that arrived.
spec fn Relay.is_harmless(self, to: Int, letter: Letter) -> Bool {
  id = @newest.candidate.id
  match letter {
    :handover(transfer) => transfer.candidate.id != id
      or @was_delivered(to, transfer.hops)
      or (to == @home and transfer == @newest)
    :received(candidate, hops) =>
      candidate != id or hops < @newest.hops or (hops == @newest.hops and @has_arrived())
    :seeking(_) | :waiting_for_own_desks(_) | :vacancy(_, _) | :declined(_) => true
  }
}
