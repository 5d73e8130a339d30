// These tests run the real main on a simulated machine.
import server/scenarios { CommandResult, run_command, write_file }
import ./fixtures { small_plan }

const row_dies = `{"faults": [{"at": 400, "kind": "power_cut", "target": "front"}]}`

fn with_tool(scene: fn()) {
  scenarios.run(main, autostart: false, files: [("plan", small_plan), ("row", row_dies)], scene)
}

test "run reports a drill, or a quiet day if there's none" with scenarios {
  with_tool(() => {
    drilled = run_command("run plan row")
    expect drilled.exit_code == 0 and drilled.stdout.contains("Charu: North N3 -> South S2\n")
    expect run_command("run plan row --seed 1") == drilled
    expect run_command("run plan row --seed -7").stdout != drilled.stdout
    expect run_command("run plan").stdout.starts_with("Faults\n  none\n\nMoves\n  none\n")
  })
}

test "--brief prints each room's server and each candidate's desk" with scenarios {
  with_tool(() => {
    write_file("row", row_dies.replace("]", `, {"at": 0, "kind": "desk_crash", "target": "S2"}]`))
    write_file("plan", small_plan.replace(`"desk": "S1"`, `"desk": "N9"`))
    expect run_command(each("run plan row --brief", "run --brief plan row")).stdout == """
      North: served by North
      South: served by South
      Asha: N4, finished
      Bilal: N7, finished
      Charu: none, unfinished
      Dev: N9, finished
      3 of 4 finished. No rule was broken.

      """
  })
}

test "a name can't send control characters to the terminal" with scenarios {
  with_tool(() => {
    write_file("plan", small_plan.replace("Asha", `A\u001b[2J\nsha`))
    expect run_command("run plan row").stdout.count("A\u{fffd}[2J\u{fffd}sha") == 2
    expect run_command("run plan --brief").stdout.contains("\nA\u{fffd}[2J\u{fffd}sha: N1, ")
  })
}

test "a file that's missing or wrong exits with 2" with scenarios {
  with_tool(() => {
    expect run_command("run x")
      == CommandResult { exit_code: 2, stderr: "exam-desks: \"x\": no such file or folder\n" }

    write_file("row", row_dies.replace("front", "roof"))
    expect run_command("run plan row") == CommandResult {
      exit_code: 2,
      stderr: "exam-desks: row: the plan has no circuit named roof\n",
    }

    expect run_command(each("run row", "run", "")).exit_code == 2
  })
}

test "stress runs as many exams as it's asked to" with scenarios {
  with_tool(() => {
    stressed = run_command("stress plan --runs 3 --seed 9")
    expect stressed.exit_code == 0 and stressed.stdout.starts_with("Exams: 3\n")
    expect run_command("stress plan --runs 0").exit_code == 2
  })
}
