// The simulated network, which loses, delays and repeats packets, and knows which parts are broken.
import random
import ./drill { Conditions, Part }
import ./keeper { Sync }
import ./plan { DeskId }
import ./protocol { Letter, Reply, Report }
import ./sheet { Millis }

// A repeat can come long after its sender has been given up, or has restarted.
const max_repeat_delay = 60_000

// The server that stands in the room `host`, as it acts for `room`. They differ for a standby.
pub data Post { room: Int, host: Int }

// A letter is large and rare, so it's kept out of line, which makes every packet cheaper to move.
pub type Packet =
  | report(DeskId, host: Int, Report)
  | reply(host: Int, DeskId, Reply)
  | letter(from: Post, to: Post, Frozen<Letter>)
  | sync(from: Post, to: Post, Sync)

// `lost` counts the packets dropped at random, and `blocked` those that a broken part stopped.
pub data Traffic { sent: Int = 0, lost: Int = 0, repeated: Int = 0, blocked: Int = 0 }

pub type Network {
  conditions: Conditions,
  rng: random.Rng,
  faults_on: Map<Part, Int> = Map(),  // Faults can overlap, and a part works when all have ended.
  pub readonly traffic: Traffic = Traffic {},
}

pub fn Network.new(conditions: Conditions, rng: random.Rng) -> Network {
  Network { conditions, rng }
}

pub fn Network.is_broken(self, part: Part) -> Bool { @faults_on.has(part) }

pub fn Network.damage(edit self, part: Part) { @faults_on.increment(part) }

// Ends one fault on the part, and returns whether it works again.
pub fn Network.mend(edit self, part: Part) -> Bool {
  @faults_on[part] -= 1
  if @faults_on[part] > 0 { return false }
  _ = @faults_on.swap_remove(part)
  true
}

// Returns how long each copy of the packet takes to arrive.
pub fn Network.send(edit self, packet: Packet) -> List<Millis> {
  @traffic.sent += 1
  if not @lets_through(packet) { return [] }
  if @rng.below(100) < @conditions.loss_percent {
    @traffic.lost += 1
    return []
  }

  delay = @rng.between(1, @conditions.max_delay_ms)
  if @rng.below(100) >= @conditions.repeat_percent { return [delay] }
  @traffic.repeated += 1
  [delay, delay + @rng.between(1, max_repeat_delay)]
}

// A packet needs its route and its receiver both when it's sent and when it arrives. Its sender may
// have died in between.
pub fn Network.lets_through(edit self, packet: Packet) -> Bool {
  is_blocked = match packet {
    :report(id, host, _) =>
      @is_broken(:cable(id)) or @are_cut_apart(id.room, host) or @is_broken(:server(host))
    :reply(host, id, _) =>
      @is_broken(:cable(id)) or @are_cut_apart(host, id.room) or @is_broken(:desk(id))
    :letter(from, to, _) | :sync(from, to, _) =>
      @are_cut_apart(from.host, to.host) or @is_broken(:server(to.host))
  }

  if is_blocked { @traffic.blocked += 1 }
  not is_blocked
}

fn Network.are_cut_apart(self, one: Int, other: Int) -> Bool {
  one != other and (@is_broken(:uplink(one)) or @is_broken(:uplink(other)))
}
