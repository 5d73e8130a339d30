// Proves what a room's two servers and its invigilator keep together.
//
// A Pair holds two real Keepers, a real Duty, and all that has ever passed between the two. It
// follows one message to a desk or another room, which can be any. As in link.stet, its methods are
// all the things that can happen, a packet can be delivered at any time and any number of times,
// and the command never runs this code.
//
// The promise is the claim of the lemma. Those of the type are what it takes to prove it.
import ./duty { Duty }
import ./keeper { Input, Keeper, Stamp, Sync, honors }
import ./ledger { Ledger }
import ./server { Message }
import ./sheet { Millis }

// The keepers change places at a takeover. `was_sent` is whether either has sent the message.
pub type Pair {
  serving: Keeper,
  other: Keeper,
  duty: Duty = Duty(),
  syncs: List<Sync> = [],
  message: Message,
  was_sent: Bool = false,
}
  claim @serving.side == @duty.serving and @other.side != @duty.serving
  claim @other.stamp.shift <= @serving.stamp.shift == @duty.shift
  claim @serving.is_in_order()
  claim if @was_sent { honors(@serving.server.ledger, @message) }
  claim if @was_sent and @duty.is_in_step { honors(@other.server.ledger, @message) }
  claim @accounts_for(@other.stamp, @other.server.ledger)
  claim every sync in @syncs {
    match sync {
      :snapshot(snapshot) => @accounts_for(snapshot.stamp, snapshot.ledger)
        and if @duty.is_in_step and snapshot.stamp.shift == @duty.shift {
          snapshot.stamp.step >= @serving.released or @has_stored(@serving.released)
        }
      :stored(stamp) =>
        stamp.shift < @duty.shift or (stamp.shift == @duty.shift and @has_stored(stamp.step))
    }
  }

pub fn Pair.new(ledger: Ledger, message: Message) -> Pair {
  Pair { serving: Keeper(:own, ledger), other: Keeper(:standby, ledger), message }
}

// Whatever either server has sent, the serving one's disk bears it out. So does the other's, if the
// invigilator would let it take over.
pub proof fn nothing_said_is_undone(pair: Pair) {
  claim if pair.was_sent {
    honors(pair.serving.server.ledger, pair.message)
      and if pair.duty.is_in_step { honors(pair.other.server.ledger, pair.message) }
  }
}

// A timer, or anything at all from a desk or another room.
pub fn Pair.use_serving(edit self, now: Millis, input: server.Input) {
  @step_serving(now, :work(input))
}

pub fn Pair.use_other(edit self, now: Millis, input: server.Input) {
  @step_other(now, :work(input))
}

pub fn Pair.deliver_to_serving(edit self, now: Millis, number: Int) {
  @step_serving(now, :sync(@syncs[number]))
}

pub fn Pair.deliver_to_other(edit self, now: Millis, number: Int) {
  @step_other(now, :sync(@syncs[number]))
}

pub fn Pair.restart_serving(edit self) { @serving.restart(edit @duty) }

pub fn Pair.restart_other(edit self) { @other.restart(edit @duty) }

fn Pair.step_serving(edit self, now: Millis, input: Input) {
  proved require if input is :sync(sync) { @syncs.has(sync) }

  spec before = @serving
  output = @serving.handle(now, input, edit @duty)

  // What's made known was said at this step, or was held back at one that's now released.
  prove if output.released.messages.has(@message) {
    (@serving.released > before.stamp.step and honors(@serving.server.ledger, @message))
      or any held in before.unsent { held.item == @message and held.step <= @serving.released }
  }

  @syncs += output.to_other
  if output.released.messages.has(@message) { @was_sent = true }
}

fn Pair.step_other(edit self, now: Millis, input: Input) {
  proved require if input is :sync(sync) { @syncs.has(sync) }

  output = @other.handle(now, input, edit @duty)
  @syncs += output.to_other
  if output.released.messages.has(@message) { @was_sent = true }
  if @duty.serving == @other.side { swap(edit @serving, edit @other) }
}

spec fn Pair.has_stored(self, step: Int) -> Bool {
  @other.stamp.shift == @duty.shift and @other.stamp.step >= step
}

// A copy from this shift bears the message out, if it's late enough for that to be asked of it.
spec fn Pair.accounts_for(self, stamp: Stamp, ledger: Ledger) -> Bool {
  stamp.shift <= @duty.shift
    and if stamp.shift == @duty.shift {
      stamp.step <= @serving.stamp.step
        and (if @was_sent and stamp.step >= @serving.released { honors(ledger, @message) })
        and every held in @serving.unsent {
          if held.item == @message and held.step <= stamp.step { honors(ledger, @message) }
        }
    }
}
