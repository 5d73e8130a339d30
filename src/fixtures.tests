// Small things that the tests share.
import ./drill { Fault, Kind }
import ./layouts { Spot, small_layout, small_plan }
import ./ledger { Ledger }
import ./plan { Plan }
import ./seating { Health, Seating }
import ./sheet { Choice, Sheet }

pub fn small_center() -> Plan { Plan.read(small_plan) }

// Hall:  H1 Asha (ramp)  H2 Ben       on the circuit "front", with the server
//        H3 (ramp)       H4 Chitra    on the circuit "back"
// Lab:   L1              L2 Dev       on the circuit "lab"
pub const hall_and_lab = """
  \{
    "minutes": 60,
    "sections": [\{"name": "Maths", "questions": 10}],
    "rooms": [
      \{"name": "Hall", "server_circuit": "front", "desks": [
        \{"name": "H1", "row": 1, "column": 1, "circuit": "front", "access": ["ramp"]},
        \{"name": "H2", "row": 1, "column": 3, "circuit": "front"},
        \{"name": "H3", "row": 3, "column": 1, "circuit": "back", "access": ["ramp"]},
        \{"name": "H4", "row": 3, "column": 3, "circuit": "back"}
      ]},
      \{"name": "Lab", "desks": [
        \{"name": "L1", "row": 1, "column": 1, "circuit": "lab"},
        \{"name": "L2", "row": 1, "column": 3, "circuit": "lab"}
      ]}
    ],
    "candidates": [
      \{"name": "Asha", "variant": "A", "desk": "H1", "needs": ["ramp"]},
      \{"name": "Ben", "variant": "B", "desk": "H2"},
      \{"name": "Chitra", "variant": "A", "desk": "H4"},
      \{"name": "Dev", "variant": "A", "desk": "L2"}
    ]
  }
  """

pub fn with_standby(plan: Str, room: Str, standby: Str) -> Text {
  plan.replace("\"name\": \"{room}\",", "\"name\": \"{room}\", \"standby\": \"{standby}\",")
}

pub fn with_wait(plan: Str, seconds: Int) -> Text {
  plan.replace(`"minutes":`, "\"wait_seconds\": {seconds}, \"minutes\":")
}

// The sheet after answering its first question and working for a second.
pub fn worked_on(take sheet: Sheet, choice: Choice) -> Sheet {
  expect sheet.answer(0, choice)
  sheet.spend(1000)
  sheet
}

// The north room, with Asha, Bilal and Charu at desks 0, 1 and 2, each in its term 1.
pub fn north() -> Ledger { small_center().opening_ledgers[0] }

pub fn north_with_wait(seconds: Int) -> Ledger {
  small_layout().with_wait(seconds).plan().opening_ledgers[0]
}

// Just these desks of the room are working.
pub fn working(room: Seating, desks: [Int], failed_circuits: [Text] = []) -> Health {
  Health {
    is_working: List.filled_by(room.places.size, desk => desks.has(desk)),
    failed_circuits: Set.of(failed_circuits),
  }
}

pub fn fault(at: Int, kind: Kind, target: Str, lasts: Int? = none) -> Fault {
  Fault { at, kind, target, lasts: lasts.map(seconds => drill.Seconds(seconds)) }
}

// A ten-minute exam at desks that are too far apart to adjoin. The desks are D0, D1 and so on, each
// on a circuit of its own, and the rooms are R0, R1 and so on.
pub fn spots_plan(spots: [Spot]) -> Text {
  room_count = (spots.map(spot => spot.room).max() else 0) + 1
  var desks = List.filled(room_count, List<Text>()), candidates = List<Text>()
  for number, spot in spots {
    ramp = if spot.has_ramp { `["ramp"]` } else { "[]" }
    desks[spot.room].push(
      `{"name": "D#", "row": 1, "column": #1, "circuit": "D#", "access": %}`
        .replace("#1", "{2 * number + 1}")
        .replace("#", "{number}")
        .replace("%", ramp)
    )

    if spot.is_spare { continue }
    candidates.push(
      `{"name": "C#", "desk": "D#", "variant": "A", "needs": %}`
        .replace("#", "{number}")
        .replace("%", if spot.needs_nothing { "[]" } else { ramp })
    )
  }

  rooms = List.filled_by(room_count, room => {
    `{"name": "R#", "desks": [%]}`.replace("#", "{room}").replace("%", desks[room].join(","))
  })

  `{"minutes": 10, "sections": [{"name": "A", "questions": 4}], "rooms": [#], "candidates": [%]}`
    .replace("#", rooms.join(","))
    .replace("%", candidates.join(","))
}

pub fn center_of(spots: [Spot]) -> Plan { Plan.read(spots_plan(spots)) }
