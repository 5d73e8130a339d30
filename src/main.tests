// These tests run the real main on a simulated machine.
import server/scenarios { CommandResult, run_command, write_file }
import ./layouts { Layout, hall_and_lab, small_layout, small_plan }

const row_dies = `{"faults": [{"at": 400, "kind": "power_cut", "target": "front"}]}`

pub fn with_tool(scene: fn()) {
  scenarios.run(main, autostart: false, files: [("plan", small_plan), ("row", row_dies)], scene)
}

pub fn run_layout(layout: Layout, script: Drill, options: Str = "--brief") -> CommandResult {
  write_file("plan", layout.text())
  write_file("drill", json.encode(script))
  run_command("run plan drill {options}")
}

pub fn printed(lines: [Str]) -> CommandResult { CommandResult { stdout: lines.join("\n") + "\n" } }

// What `--brief` prints for hall_and_lab, given who served each room and where each finished.
pub fn all_finish(hall: Str, lab: Str, desks: [Str; 4]) -> CommandResult {
  printed([
    "Hall: served by {hall}",
    "Lab: served by {lab}",
    "Asha: {desks[0]}, finished",
    "Ben: {desks[1]}, finished",
    "Chitra: {desks[2]}, finished",
    "Dev: {desks[3]}, finished",
    "4 of 4 finished. No rule was broken.",
  ])
}

test "run reports a drill, or a quiet day if there's none" with scenarios {
  with_tool(() => {
    drilled = run_command("run plan row")
    expect drilled.exit_code == 0 and drilled.stdout.contains("Charu: North N3 -> South S2\n")
    expect run_command("run plan row --seed 1") == drilled
    expect run_command("run plan row --seed -7").stdout != drilled.stdout
    expect run_command("run plan").stdout.starts_with("Faults\n  none\n\nMoves\n  none\n")
  })
}

test "--brief prints each room's server and each candidate's desk" with scenarios {
  with_tool(() => {
    write_file("row", row_dies.replace("]", `, {"at": 0, "kind": "desk_crash", "target": "S2"}]`))
    write_file("plan", small_layout().with_start("Dev", "N9").text())
    expect run_command(each("run plan row --brief", "run --brief plan row")).stdout == """
      North: served by North
      South: served by South
      Asha: N4, finished
      Bilal: N7, finished
      Charu: none, unfinished
      Dev: N9, finished
      3 of 4 finished. No rule was broken.

      """
  })
}

test "a name can't send control characters to the terminal" with scenarios {
  with_tool(() => {
    write_file("plan", small_plan.replace("Asha", `A\u001b[2J\nsha`))
    expect run_command("run plan row").stdout.count("A\u{fffd}[2J\u{fffd}sha") == 2
    expect run_command("run plan --brief").stdout.contains("\nA\u{fffd}[2J\u{fffd}sha: N1, ")
  })
}

test "a file that's missing or wrong exits with 2" with scenarios {
  with_tool(() => {
    expect run_command("run x")
      == CommandResult { exit_code: 2, stderr: "exam-desks: \"x\": no such file or folder\n" }

    write_file("row", row_dies.replace("front", "roof"))
    expect run_command("run plan row") == CommandResult {
      exit_code: 2,
      stderr: "exam-desks: row: the plan has no circuit named roof\n",
    }

    expect run_command(each("run row", "run", "")).exit_code == 2
  })
}

test "stress runs as many exams as it's asked to" with scenarios {
  with_tool(() => {
    stressed = run_command("stress plan --runs 3 --seed 9")
    expect stressed.exit_code == 0 and stressed.stdout.starts_with("Exams: 3\n")
    expect run_command("stress plan --runs 0").exit_code == 2
  })
}

test "an unknown standby exits with 2, and is quoted" with scenarios {
  with_tool(() => {
    expect run_layout(hall_and_lab().with_standby("Hall", "Annex"), Drill {}) == CommandResult {
      exit_code: 2,
      stderr: "exam-desks: plan: Hall's standby has to be another room, and \"Annex\" isn't one\n",
    }
  })
}

test "a wait that's too long exits with 2, and is named" with scenarios {
  with_tool(() => {
    write_file("plan", hall_and_lab().with_wait(901).text())
    refused = run_command(each("run plan --brief", "stress plan"))
    expect refused.exit_code == 2 and refused.stderr.contains("wait_seconds")
  })
}
