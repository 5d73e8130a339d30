// A small center that the tests share.
import ./drill { Fault, Kind }
import ./ledger { Ledger }
import ./plan { Plan }
import ./seating { Health, Seating }
import ./sheet { Choice, Sheet }

// North:  N1 Asha   N2 Bilal  N3 Charu (wheelchair)    on the circuit "front"
//         N4        N5        N6                       on the circuit "middle"
//         N7        N8        N9                       on the circuit "back", with the server
// South:  S1 Dev    S2 (wheelchair)                    on the circuit "south"
pub const small_plan = """
  \{
    "minutes": 10,
    "sections": [\{"name": "Physics", "questions": 6}, \{"name": "Maths", "questions": 4}],
    "rooms": [
      \{"name": "North", "server_circuit": "back", "desks": [
        \{"name": "N1", "row": 1, "column": 1, "circuit": "front"},
        \{"name": "N2", "row": 1, "column": 2, "circuit": "front"},
        \{"name": "N3", "row": 1, "column": 3, "circuit": "front", "access": ["wheelchair"]},
        \{"name": "N4", "row": 2, "column": 1, "circuit": "middle"},
        \{"name": "N5", "row": 2, "column": 2, "circuit": "middle"},
        \{"name": "N6", "row": 2, "column": 3, "circuit": "middle"},
        \{"name": "N7", "row": 3, "column": 1, "circuit": "back"},
        \{"name": "N8", "row": 3, "column": 2, "circuit": "back"},
        \{"name": "N9", "row": 3, "column": 3, "circuit": "back"}
      ]},
      \{"name": "South", "desks": [
        \{"name": "S1", "row": 1, "column": 1, "circuit": "south"},
        \{"name": "S2", "row": 1, "column": 2, "circuit": "south", "access": ["wheelchair"]}
      ]}
    ],
    "candidates": [
      \{"name": "Asha", "variant": "A", "desk": "N1"},
      \{"name": "Bilal", "variant": "B", "desk": "N2"},
      \{"name": "Charu", "variant": "A", "desk": "N3", "needs": ["wheelchair"], "extra_minutes": 2},
      \{"name": "Dev", "variant": "B", "desk": "S1"}
    ]
  }
  """

pub fn small_center() -> Plan { Plan.read(small_plan) }

// Hall:  H1 Asha (ramp)  H2 Ben       on the circuit "front", with the server
//        H3 (ramp)       H4 Chitra    on the circuit "back"
// Lab:   L1              L2 Dev       on the circuit "lab"
pub const hall_and_lab = """
  \{
    "minutes": 60,
    "sections": [\{"name": "Maths", "questions": 10}],
    "rooms": [
      \{"name": "Hall", "server_circuit": "front", "desks": [
        \{"name": "H1", "row": 1, "column": 1, "circuit": "front", "access": ["ramp"]},
        \{"name": "H2", "row": 1, "column": 3, "circuit": "front"},
        \{"name": "H3", "row": 3, "column": 1, "circuit": "back", "access": ["ramp"]},
        \{"name": "H4", "row": 3, "column": 3, "circuit": "back"}
      ]},
      \{"name": "Lab", "desks": [
        \{"name": "L1", "row": 1, "column": 1, "circuit": "lab"},
        \{"name": "L2", "row": 1, "column": 3, "circuit": "lab"}
      ]}
    ],
    "candidates": [
      \{"name": "Asha", "variant": "A", "desk": "H1", "needs": ["ramp"]},
      \{"name": "Ben", "variant": "B", "desk": "H2"},
      \{"name": "Chitra", "variant": "A", "desk": "H4"},
      \{"name": "Dev", "variant": "A", "desk": "L2"}
    ]
  }
  """

pub fn with_standby(plan: Str, room: Str, standby: Str) -> Text {
  plan.replace("\"name\": \"{room}\",", "\"name\": \"{room}\", \"standby\": \"{standby}\",")
}

pub fn with_wait(plan: Str, seconds: Int) -> Text {
  plan.replace(`"minutes":`, "\"wait_seconds\": {seconds}, \"minutes\":")
}

// The sheet after answering its first question and working for a second.
pub fn worked_on(take sheet: Sheet, choice: Choice) -> Sheet {
  expect sheet.answer(0, choice)
  sheet.spend(1000)
  sheet
}

// The north room, with Asha, Bilal and Charu at desks 0, 1 and 2, each in its term 1.
pub fn north() -> Ledger { small_center().opening_ledgers[0] }

pub fn north_with_wait(seconds: Int) -> Ledger {
  Plan.read(with_wait(small_plan, seconds)).opening_ledgers[0]
}

// Just these desks of the room are working.
pub fn working(room: Seating, desks: [Int], failed_circuits: [Text] = []) -> Health {
  Health {
    is_working: List.filled_by(room.places.size, desk => desks.has(desk)),
    failed_circuits: Set.of(failed_circuits),
  }
}

pub fn fault(at: Int, kind: Kind, target: Str, lasts: Int? = none) -> Fault {
  Fault { at, kind, target, lasts: lasts.map(seconds => drill.Seconds(seconds)) }
}

// A desk that's either spare or has a candidate, who needs a ramp if it has one, unless told not
// to.
pub data Spot {
  room: Int,
  is_spare: Bool = false,
  has_ramp: Bool = false,
  needs_nothing: Bool = false,
}

// A ten-minute exam at desks that are too far apart to adjoin. The desks are D0, D1 and so on, each
// on a circuit of its own, and the rooms are R0, R1 and so on.
pub fn spots_plan(spots: [Spot]) -> Text {
  room_count = (spots.map(spot => spot.room).max() else 0) + 1
  var desks = List.filled(room_count, List<Text>()), candidates = List<Text>()
  for number, spot in spots {
    ramp = if spot.has_ramp { `["ramp"]` } else { "[]" }
    desks[spot.room].push(
      `{"name": "D#", "row": 1, "column": #1, "circuit": "D#", "access": %}`
        .replace("#1", "{2 * number + 1}")
        .replace("#", "{number}")
        .replace("%", ramp)
    )

    if spot.is_spare { continue }
    candidates.push(
      `{"name": "C#", "desk": "D#", "variant": "A", "needs": %}`
        .replace("#", "{number}")
        .replace("%", if spot.needs_nothing { "[]" } else { ramp })
    )
  }

  rooms = List.filled_by(room_count, room => {
    `{"name": "R#", "desks": [%]}`.replace("#", "{room}").replace("%", desks[room].join(","))
  })

  `{"minutes": 10, "sections": [{"name": "A", "questions": 4}], "rooms": [#], "candidates": [%]}`
    .replace("#", rooms.join(","))
    .replace("%", candidates.join(","))
}

pub fn center_of(spots: [Spot]) -> Plan { Plan.read(spots_plan(spots)) }
