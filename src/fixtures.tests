// A small center that the tests share.
import ./ledger { Ledger }
import ./plan { Plan }
import ./sheet { Choice, Sheet }

// North:  N1 Asha   N2 Bilal  N3 Charu (wheelchair)    on the circuit "front"
//         N4        N5        N6                       on the circuit "middle"
//         N7        N8        N9                       on the circuit "back", with the server
// South:  S1 Dev    S2 (wheelchair)                    on the circuit "south"
pub const small_plan = """
  \{
    "minutes": 10,
    "sections": [\{"name": "Physics", "questions": 6}, \{"name": "Maths", "questions": 4}],
    "rooms": [
      \{"name": "North", "server_circuit": "back", "desks": [
        \{"name": "N1", "row": 1, "column": 1, "circuit": "front"},
        \{"name": "N2", "row": 1, "column": 2, "circuit": "front"},
        \{"name": "N3", "row": 1, "column": 3, "circuit": "front", "access": ["wheelchair"]},
        \{"name": "N4", "row": 2, "column": 1, "circuit": "middle"},
        \{"name": "N5", "row": 2, "column": 2, "circuit": "middle"},
        \{"name": "N6", "row": 2, "column": 3, "circuit": "middle"},
        \{"name": "N7", "row": 3, "column": 1, "circuit": "back"},
        \{"name": "N8", "row": 3, "column": 2, "circuit": "back"},
        \{"name": "N9", "row": 3, "column": 3, "circuit": "back"}
      ]},
      \{"name": "South", "desks": [
        \{"name": "S1", "row": 1, "column": 1, "circuit": "south"},
        \{"name": "S2", "row": 1, "column": 2, "circuit": "south", "access": ["wheelchair"]}
      ]}
    ],
    "candidates": [
      \{"name": "Asha", "variant": "A", "desk": "N1"},
      \{"name": "Bilal", "variant": "B", "desk": "N2"},
      \{"name": "Charu", "variant": "A", "desk": "N3", "needs": ["wheelchair"], "extra_minutes": 2},
      \{"name": "Dev", "variant": "B", "desk": "S1"}
    ]
  }
  """

pub fn small_center() -> Plan { Plan.read(small_plan) }

// The sheet after answering its first question and working for a second.
pub fn worked_on(take sheet: Sheet, choice: Choice) -> Sheet {
  expect sheet.answer(0, choice)
  sheet.spend(1000)
  sheet
}

// The north room, with Asha, Bilal and Charu at desks 0, 1 and 2, each in its term 1.
pub fn north() -> Ledger { small_center().opening_ledgers[0] }
