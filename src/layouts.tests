// The one way in which tests build a center, and the centers that several of them share.
import json { Json }
import ./plan { Plan, Room, Section }
import ./seating { Place }

// What the staff write in a plan. It goes through the file's text, so it can be one that's refused.
pub data Layout {
  minutes: Int = 60,
  wait_seconds: Int = 0,
  sections: List<Section> = [Section { name: "Maths", questions: 10 }],
  rooms: List<Room> = [],
  candidates: List<Entry> = [],
}

pub data Entry {
  name: Text,
  variant: Text,
  desk: Text,
  needs: List<Text> = [],
  extra_minutes: Int = 0,
}

pub Layout is Json

pub fn Layout.text(self) -> Text { json.encode(self) }

pub fn Layout.plan(self) -> Plan { Plan.read(@text()) }

pub fn Layout.with_wait(self, seconds: Int) -> Layout { Layout { ..self, wait_seconds: seconds } }

pub fn Layout.with_standby(take self, room: Str, standby: Str) -> Layout {
  edit found = @rooms.first_where(each => each.name == room) else panic("there's no such room")
  found.standby = Text(standby)
  self
}

pub fn Layout.with_access(take self, desk: Str, access: [Text]) -> Layout {
  for edit room in @rooms {
    if edit room.desks.first_where(each => each.name == desk) is some(place) {
      place.access = copy access
      return self
    }
  }

  panic("there's no such desk")
}

pub fn Layout.with_needs(take self, name: Str, needs: [Text]) -> Layout {
  @candidates[@position_of(name)].needs = copy needs
  self
}

pub fn Layout.with_start(take self, name: Str, desk: Str) -> Layout {
  @candidates[@position_of(name)].desk = desk
  self
}

fn Layout.position_of(self, name: Str) -> Int {
  @candidates.find_where(each => each.name == name) else panic("there's no such candidate")
}

pub fn place(name: Str, row: Int, column: Int, circuit: Str, has_ramp: Bool = false) -> Place {
  Place { name, row, column, circuit, access: ramp_if(has_ramp) }
}

pub fn entry(name: Str, variant: Str, desk: Str, needs_ramp: Bool = false) -> Entry {
  Entry { name, variant, desk, needs: ramp_if(needs_ramp) }
}

fn ramp_if(is_so: Bool) -> List<Text> {
  if is_so { ["ramp"] } else { [] }
}

// North:  N1 Asha   N2 Bilal  N3 Charu (wheelchair)    on the circuit "front"
//         N4        N5        N6                       on the circuit "middle"
//         N7        N8        N9                       on the circuit "back", with the server
// South:  S1 Dev    S2 (wheelchair)                    on the circuit "south"
//
// This one is written out, so that the tests of reading a plan have a file to spoil.
pub const small_plan = """
  \{
    "minutes": 10,
    "sections": [\{"name": "Physics", "questions": 6}, \{"name": "Maths", "questions": 4}],
    "rooms": [
      \{"name": "North", "server_circuit": "back", "desks": [
        \{"name": "N1", "row": 1, "column": 1, "circuit": "front"},
        \{"name": "N2", "row": 1, "column": 2, "circuit": "front"},
        \{"name": "N3", "row": 1, "column": 3, "circuit": "front", "access": ["wheelchair"]},
        \{"name": "N4", "row": 2, "column": 1, "circuit": "middle"},
        \{"name": "N5", "row": 2, "column": 2, "circuit": "middle"},
        \{"name": "N6", "row": 2, "column": 3, "circuit": "middle"},
        \{"name": "N7", "row": 3, "column": 1, "circuit": "back"},
        \{"name": "N8", "row": 3, "column": 2, "circuit": "back"},
        \{"name": "N9", "row": 3, "column": 3, "circuit": "back"}
      ]},
      \{"name": "South", "desks": [
        \{"name": "S1", "row": 1, "column": 1, "circuit": "south"},
        \{"name": "S2", "row": 1, "column": 2, "circuit": "south", "access": ["wheelchair"]}
      ]}
    ],
    "candidates": [
      \{"name": "Asha", "variant": "A", "desk": "N1"},
      \{"name": "Bilal", "variant": "B", "desk": "N2"},
      \{"name": "Charu", "variant": "A", "desk": "N3", "needs": ["wheelchair"], "extra_minutes": 2},
      \{"name": "Dev", "variant": "B", "desk": "S1"}
    ]
  }
  """

pub fn small_layout() -> Layout {
  json.decode_strict<Layout>(small_plan) catch _ { panic("it's a valid plan") }
}

// Hall:  H1 Asha (ramp)  H2 Ben       on the circuit "front", with the server
//        H3 (ramp)       H4 Chitra    on the circuit "back"
// Lab:   L1              L2 Dev       on the circuit "lab"
pub fn hall_and_lab() -> Layout {
  hall: List<Place> = [h1, h2, h3, place("H4", 3, 3, "back")]
  Layout {
    rooms: [
      Room { name: "Hall", server_circuit: "front", desks: hall },
      Room { name: "Lab", desks: [l1, place("L2", 1, 3, "lab")] },
    ],
    candidates: [
      entry("Asha", "A", "H1", needs_ramp: true),
      entry("Ben", "B", "H2"),
      entry("Chitra", "A", "H4"),
      entry("Dev", "A", "L2"),
    ],
  }
}

pub const h1 = place("H1", 1, 1, "front", has_ramp: true)
pub const h2 = place("H2", 1, 3, "front")
pub const h3 = place("H3", 3, 1, "back", has_ramp: true)
pub const h4 = place("H4", 3, 3, "back", has_ramp: true)
pub const l1 = place("L1", 1, 1, "lab")
pub const l2 = place("L2", 1, 3, "lab-2", has_ramp: true)
pub const l3 = place("L3", 3, 1, "lab-3", has_ramp: true)
pub const n1 = place("N1", 1, 1, "annex")

// The rooms are Hall, Lab and Annex, in that order. Asha starts at H1 and needs a ramp, and Ben
// needs nothing.
pub fn asha_and_ben(rooms: [List<Place>], ben_at: Str = "H2", wait: Int = 0) -> Layout {
  Layout {
    wait_seconds: wait,
    rooms: List.filled_by(rooms.size, at => Room {
      name: ["Hall", "Lab", "Annex"][at],
      desks: rooms[at],
    }),
    candidates: [entry("Asha", "A", "H1", needs_ramp: true), entry("Ben", "B", ben_at)],
  }
}

// A desk that's either spare or has a candidate, who needs a ramp if it has one, unless told not
// to.
pub data Spot {
  room: Int,
  is_spare: Bool = false,
  has_ramp: Bool = false,
  needs_nothing: Bool = false,
}

// A ten-minute exam at desks that are too far apart to adjoin. The desks are D0, D1 and so on, each
// on a circuit of its own, and the rooms are R0, R1 and so on. Candidate C0 starts at D0.
pub fn far_apart(spots: [Spot]) -> Layout {
  room_count = (spots.map(spot => spot.room).max() else 0) + 1
  var layout = Layout {
    minutes: 10,
    sections: [Section { name: "A", questions: 4 }],
    rooms: List.filled_by(room_count, room => Room { name: "R{room}", desks: [] }),
  }

  for number, spot in spots {
    desk = "D{number}"
    layout.rooms[spot.room].desks.push(place(desk, 1, 2 * number + 1, desk, spot.has_ramp))
    if spot.is_spare { continue }
    layout.candidates.push(entry("C{number}", "A", desk, spot.has_ramp and not spot.needs_nothing))
  }

  layout
}

// C0 is the only candidate, in R0, and there's a spare in each of these rooms.
pub fn alone(spares_in: [Int]) -> Layout {
  far_apart([Spot { room: 0 }] + spares_in.map(room => Spot { room, is_spare: true }))
}

// Three rooms have two candidates each, one of whom needs a ramp. There's a spare with a ramp in
// each of these rooms.
pub fn three_pairs(spare_ramps_in: [Int]) -> Layout {
  seated = List.filled_by(6, number => Spot { room: number / 2, has_ramp: number % 2 == 0 })
  far_apart(seated + spare_ramps_in.map(room => Spot { room, is_spare: true, has_ramp: true }))
}
