// Reads a drill: how bad the network is, and what breaks when.
import json { Json }
import ./plan { DeskId, Mistake, Plan }
import ./sheet { Millis }

pub type Percent = Int where 0 <= it <= 100
pub type Delay = Int where 1 <= it <= 60_000
pub type Seconds = Int where 0 <= it <= 604_800  // a week

pub data Conditions {
  loss_percent: Percent = 0,
  repeat_percent: Percent = 0,
  max_delay_ms: Delay = 20,
}

pub table Kind   | target: Str {
  power_cut      | "circuit"
  desk_crash     | "desk"
  desk_unplugged | "desk"
  server_crash   | "room"
  room_cut_off   | "room"
}

// A fault with no `lasts` is never mended.
pub data Fault { at: Seconds, kind: Kind, target: Text, lasts: Seconds? = none }

pub data Drill { network: Conditions = Conditions {}, faults: List<Fault> = [] }

pub Drill is Json

// Something that can break. A desk's cable goes to its room's server, and a room's uplink goes to
// the other servers.
pub type Part = desk(DeskId) | server(room: Int) | cable(DeskId) | uplink(room: Int)

pub fn Drill.read(contents: [u8], center: Plan) -> Drill {
  drill = json.decode_strict<Drill>(contents) catch e { fail Mistake { message: "{e}" } }
  for fault in drill.faults {
    if fault.parts(center).is_empty() {
      fail Mistake { message: "the plan has no {fault.kind.target} named {fault.target}" }
    }
  }

  drill
}

pub fn Fault.starts(self) -> Millis { @at * 1000 }

pub fn Fault.ends(self) -> Millis? { (@at + try @lasts) * 1000 }

// What the fault breaks, which is nothing if the plan doesn't have its target.
pub fn Fault.parts(self, center: Plan) -> List<Part> {
  desk = center.find_desk(@target)
  room = center.rooms.find_where(each => each.name == @target)
  part: Part? = match @kind {
    :power_cut => return on_circuit(center, @target)
    :desk_crash => desk.map(id => Part.desk(id))
    :desk_unplugged => desk.map(id => Part.cable(id))
    :server_crash => room.map(id => Part.server(id))
    :room_cut_off => room.map(id => Part.uplink(id))
  }

  if part is some(found) { [found] } else { [] }
}

fn on_circuit(center: Plan, circuit: Str) -> List<Part> {
  var parts = List<Part>()
  for room, layout in center.rooms {
    if layout.server_circuit == circuit { parts.push(:server(room)) }
    for desk, place in layout.desks {
      if place.circuit == circuit { parts.push(:desk(DeskId { room, desk })) }
    }
  }

  parts
}
