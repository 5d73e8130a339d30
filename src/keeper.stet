// The rules that each of a room's two servers follows, if the room has a standby.
//
// The serving one runs a Server, and sends snapshots of its disk to the other. It holds back all
// that the Server says until the other has stored it, or the invigilator has the other down as out
// of step. So to the desks and the other rooms, a takeover is no more than a restart.
import ./duty { Duty, Side }
import ./ledger { Ledger }
import ./server { Message, Notice, Outbox, Server }
import ./sheet { Millis, carries_on }

// The serving one carries on alone if no snapshot this recent has been stored. It's shorter than a
// lease, so the desks work on meanwhile.
const max_unconfirmed_time = 12_000

// The other takes the room over after this much silence.
const takeover_silence = 60_000

// Steps are numbered on from one shift to the next. `sent_at` is by the serving one's clock.
pub data Stamp { shift: Int = 0, step: Int = 0, sent_at: Millis = 0 }

// Something that the Server said at that step.
pub data Held<T> { step: Int, item: T }

pub data Snapshot { stamp: Stamp, ledger: Ledger, untold: List<Held<Notice>> }

// From one of the two to the other.
pub type Sync = snapshot(Frozen<Snapshot>) | stored(Stamp)

pub type Input = work(server.Input) | sync(Sync)

pub data Output { released: Outbox = Outbox {}, to_other: List<Sync> = [] }

// The disk has the stamp, the Server's ledger and the untold notices. A message can be lost, but
// the invigilator has to hear each notice, even if it's from the next server.
pub type Keeper {
  pub readonly side: Side,
  pub readonly server: Server,
  pub readonly stamp: Stamp = Stamp {},
  untold: List<Held<Notice>> = [],

  pub readonly unsent: List<Held<Message>> = [],
  pub readonly released: Int = 0,  // No later step has been made known.
  heard_at: Millis = 0,            // When the other was last known to be running.
  starts_alone: Bool = false,      // From a restart with the other out of step, until it answers.
  shift_began: Millis = 0,         // The Server counts its time from here.
}

// The disk bears the message out. It has the work that a reply called saved, or later work, and has
// given the desk to nobody else in that term. It hasn't forgotten a handover, in or out.
pub spec fn honors(ledger: Ledger, message: Message) -> Bool {
  match message {
    :reply(desk, reply) => ledger.grants.get(desk) is some(grant)
      and grant.term >= reply.term
      and if reply.exam is some(exam) {
        ledger.records.get(exam.candidate) is some(record)
          and carries_on(exam.sheet, record.sheet)
          and (grant.term > reply.term or record.custody == :seated(desk))
      }
    :letter(_, :handover(transfer)) => ledger.records.get(transfer.candidate.id) is some(record)
      and record.hops >= transfer.hops
      and (record.hops > transfer.hops or not record.custody.is_held())
    :letter(_, :received(id, hops)) =>
      ledger.records.get(id) is some(record) and record.hops >= hops
    else => true
  }
}

pub spec fn Keeper.is_in_order(self) -> Bool {
  @released <= @stamp.step and every held in @unsent {
    held.step <= @stamp.step and honors(@server.ledger, held.item)
  }
}

pub spec fn Keeper.is_copied_in(self, sync: Sync) -> Bool {
  sync is :snapshot(snapshot)
    and snapshot.stamp == @stamp
    and identical(snapshot.ledger, @server.ledger)
}

pub fn Keeper.new(side: Side, take ledger: Ledger) -> Keeper {
  Keeper { side, server: Server(ledger) }
}

// `now` is counted from this machine's own start.
pub fn Keeper.handle(edit self, now: Millis, input: Input, edit duty: Duty) -> Output {
  // A server that isn't serving says nothing to a desk, another room or the invigilator.
  claim duty.serving == @side or (result.released == Outbox {} and duty == old duty)

  // Its disk changes only by storing a snapshot from the present shift.
  claim duty.serving == @side
    or (@stamp == old @stamp and identical(@server.ledger, (old @server).ledger))
    or (input is :sync(sync) and @is_copied_in(sync) and @stamp.shift == duty.shift)

  // It takes the room just when it's in step, and the room is its own or has gone silent.
  claim (duty.serving != (old duty).serving)
    == ((old duty).serving != @side
      and (old duty).is_in_step
      and input is :work(:timer)
      and (@side == :own or now - old @heard_at >= 60_000))

  // That begins a new shift, in which nothing is made known unless the other is out of step.
  claim if duty.serving == (old duty).serving {
    duty.shift == (old duty).shift
  } else {
    @stamp.shift == duty.shift
      and duty.shift == (old duty).shift + 1
      and @is_in_order()
      and (every held in @unsent { held.step == @stamp.step })
      and (every sync in result.to_other { @is_copied_in(sync) })
      and (every message in result.released.messages { honors(@server.ledger, message) })
      and (result.released.messages.is_empty()
        or (not duty.is_in_step and @released == @stamp.step))
  }

  // Serving undoes nothing that has been said.
  claim every message: Message {
    if duty.serving == @side and honors((old @server).ledger, message) {
      honors(@server.ledger, message)
    }
  }

  if input is :work(:timer)
      and duty.serving != @side
      and (@side == :own or now - @heard_at >= takeover_silence) {
    @ask_for_shift(now, edit duty)
  }

  var output = Output {}
  if duty.serving == @side {
    @serve(now, input, edit duty, edit output)
  } else if input is :sync(:snapshot(snapshot)) and snapshot.stamp.shift == duty.shift {
    @store(now, snapshot.value)
    output.to_other.push(:stored(@stamp))
  }

  output
}

// The machine has started again, with only its disk.
pub fn Keeper.restart(edit self, edit duty: Duty) {
  @heard_at = 0

  // One that's out of step can't take over, so there's no need to hold anything back for it.
  @starts_alone = duty.serving == @side and not duty.is_in_step
  if duty.serving == @side { @ask_for_shift(0, edit duty) }
}

// A new Server waits out any lease that the last one may have granted.
fn Keeper.ask_for_shift(edit self, now: Millis, edit duty: Duty) {
  claim every message: Message {
    if honors((old @server).ledger, message) { honors(@server.ledger, message) }
  }

  if not duty.begin_shift(@side) { return }
  @stamp.shift = duty.shift
  @server.restart()
  @shift_began = now
  @untold.retain(held => held.step > duty.told)

  // A desk that the last Server chose may have died since, so the new one chooses again.
  for held in @untold {
    invariant every message: Message {
      if honors((old @server).ledger, message) { honors(@server.ledger, message) }
    }

    if held.item is :seated(id, _) { @server.cancel_seating(id) }
  }

  @untold.retain(held => held.item is not :seated(_, _))
  @unsent = []
  @released = @stamp.step
}

fn Keeper.store(edit self, now: Millis, snapshot: Snapshot) {
  if snapshot.stamp.shift == @stamp.shift and snapshot.stamp.step <= @stamp.step { return }
  @stamp = snapshot.stamp
  @server = Server(copy snapshot.ledger)
  @untold = snapshot.untold
  @heard_at = now
}

fn Keeper.serve(edit self, now: Millis, input: Input, edit duty: Duty, edit output: Output) {
  // The wait for their own desk and the 60 seconds for an access desk count from when the
  // invigilator is told.
  for held in @untold {
    if held.item is :interrupted(id) { @server.restart_clocks(now - @shift_began, id) }
  }

  match input {
    :work(work) => output.to_other = @work(now, work)
    :sync(:stored(stamp)) => if stamp.shift == duty.shift {
      @heard_at = max(@heard_at, stamp.sent_at)
      @starts_alone = false
      if stamp.step >= @released { @release(stamp.step, true, edit duty, edit output.released) }
    }
    :sync(:snapshot(_)) => {}
  }

  if @is_alone(now) {
    @release(@stamp.step, false, edit duty, edit output.released)
  }
}

// Takes one step of the Server, and returns the snapshots to send.
fn Keeper.work(edit self, now: Millis, input: server.Input) -> List<Sync> {
  claim every message: Message {
    if honors((old @server).ledger, message) { honors(@server.ledger, message) }
  }

  claim @stamp.shift == (old @stamp).shift and @stamp.step == (old @stamp).step + 1
  claim every held in @unsent {
    (old @unsent).has(held) or (held.step == @stamp.step and honors(@server.ledger, held.item))
  }

  claim every sync in result { @is_copied_in(sync) }

  // A close stops its candidate's clock until it's answered. So it doesn't wait for the next tick,
  // and all is sent twice, to make up for the two more journeys on which it can be lost.
  is_urgent = not @is_alone(now) and @is_close(input)
  copies = if is_urgent { 2 } else { 1 }

  Outbox { messages, notices } = take @server.handle(now - @shift_began, input)
  step = @stamp.step + 1
  @stamp = Stamp { shift: @stamp.shift, step, sent_at: now }
  for item in take notices { @untold.push(Held { step, item }) }
  for item in take messages { @unsent.grow_by(copies, Held { step, item }) }
  if not is_urgent and input is not :timer { return [] }
  snapshot = Snapshot { stamp: @stamp, ledger: @server.ledger, untold: @untold }
  List.filled(copies, Sync.snapshot(Frozen.of(snapshot)))
}

fn Keeper.is_alone(self, now: Millis) -> Bool {
  @starts_alone or now - @heard_at >= max_unconfirmed_time
}

fn Keeper.is_close(self, input: server.Input) -> Bool {
  input is :report(desk, report)
    and report.sheet is some(sheet)
    and @server.ledger.seating.occupants[desk] is some(candidate)
    and sheet.closed > @server.ledger.records[candidate.id].sheet.closed
}

fn Keeper.release(edit self, step: Int, is_in_step: Bool, edit duty: Duty, edit outbox: Outbox) {
  duty.note_release(step, is_in_step)
  @released = step
  take_up_to(step, edit @untold, edit outbox.notices)
  take_up_to(step, edit @unsent, edit outbox.messages)
}

fn take_up_to<T: Owned + Equal>(step: Int, edit held: List<Held<T>>, edit taken: List<T>) {
  claim every each in held { (old held).has(each) }
  claim every item in taken {
    (old taken).has(item) or any each in old held { each.step <= step and each.item == item }
  }

  for each in take replace(edit held, []) {
    if each.step <= step { taken.push(take each.item) } else { held.push(each) }
  }
}
