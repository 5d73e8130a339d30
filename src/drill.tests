import ./fixtures { small_center }

fn read_fault(fields: Str) -> Fault {
  Drill.read("\{\"faults\": [\{{fields}}]}", small_center()).faults[0]
}

test "a power cut takes every desk and server on its circuit" {
  fault = read_fault(`"at": 60, "lasts": 30, "kind": "power_cut", "target": "back"`)
  desks = [6, 7, 8].map(desk => Part.desk(DeskId { room: 0, desk }))
  expect fault.parts(small_center()) == [Part.server(0)] + desks
  expect fault.starts() == 60_000 and fault.ends() == 90_000
}

test "each other kind breaks one part" {
  center = small_center()
  s2 = DeskId { room: 1, desk: 1 }
  expect Fault { at: 0, kind: :desk_crash, target: "S2" }.parts(center) == [:desk(s2)]
  expect Fault { at: 0, kind: :desk_unplugged, target: "S2" }.parts(center) == [:cable(s2)]
  expect Fault { at: 0, kind: :server_crash, target: "South" }.parts(center) == [:server(1)]
  expect Fault { at: 0, kind: :room_cut_off, target: "North" }.parts(center) == [:uplink(0)]
}

test "a drill can leave everything out, but can't name what the plan lacks" {
  expect Drill.read(`{}`, small_center()) == Drill {}
  expect read_fault(`"at": 5, "kind": "desk_crash", "target": "N1"`).ends() is none
  expect read_fault(`"at": 5, "kind": "power_cut", "target": "N1"`) fails Mistake {
    message: "the plan has no circuit named N1",
  }

  expect read_fault(`"at": -5, "kind": "desk_crash", "target": "N1"`) fails Mistake { .. }
}
