// These tests run the real main on a simulated machine.
import server/scenarios { CommandResult, run_command, write_file }
import ./fixtures { fault }
import ./layouts { Layout, asha_and_ben, h1, h2, hall_and_lab, l1, place, small_layout, small_plan }

const row_dies = `{"faults": [{"at": 400, "kind": "power_cut", "target": "front"}]}`

pub fn with_tool(scene: fn()) {
  scenarios.run(main, autostart: false, files: [("plan", small_plan), ("row", row_dies)], scene)
}

pub fn run_layout(layout: Layout, script: Drill, options: Str = "--brief") -> CommandResult {
  write_file("plan", layout.text())
  write_file("drill", json.encode(script))
  run_command("run plan drill {options}")
}

pub fn printed(lines: [Str]) -> CommandResult { CommandResult { stdout: lines.join("\n") + "\n" } }

// What `--brief` prints for hall_and_lab, given who served each room and where each finished.
pub fn all_finish(hall: Str, lab: Str, desks: [Str; 4]) -> CommandResult {
  printed([
    "Hall: served by {hall}",
    "Lab: served by {lab}",
    "Asha: {desks[0]}, finished",
    "Ben: {desks[1]}, finished",
    "Chitra: {desks[2]}, finished",
    "Dev: {desks[3]}, finished",
    "4 of 4 finished. No rule was broken.",
  ])
}

test "run reports a drill, or a quiet day if there's none" with scenarios {
  with_tool(() => {
    drilled = run_command("run plan row")
    expect drilled.exit_code == 0 and drilled.stdout.contains("Charu: North N3 -> South S2\n")
    expect run_command("run plan row --seed 1") == drilled
    expect run_command("run plan row --seed -7").stdout != drilled.stdout
    expect run_command("run plan").stdout.starts_with("Faults\n  none\n\nMoves\n  none\n")
  })
}

test "--brief prints each room's server and each candidate's desk" with scenarios {
  with_tool(() => {
    write_file("row", row_dies.replace("]", `, {"at": 0, "kind": "desk_crash", "target": "S2"}]`))
    write_file("plan", small_layout().with_start("Dev", "N9").text())
    expect run_command(each("run plan row --brief", "run --brief plan row")).stdout == """
      North: served by North
      South: served by South
      Asha: N4, finished
      Bilal: N7, finished
      Charu: none, unfinished
      Dev: N9, finished
      3 of 4 finished. No rule was broken.

      """
  })
}

test "a name can't send control characters to the terminal" with scenarios {
  with_tool(() => {
    write_file("plan", small_plan.replace("Asha", `A\u001b[2J\nsha`))
    expect run_command("run plan row").stdout.count("A\u{fffd}[2J\u{fffd}sha") == 2
    expect run_command("run plan --brief").stdout.contains("\nA\u{fffd}[2J\u{fffd}sha: N1, ")
  })
}

test "a file that's missing or wrong exits with 2" with scenarios {
  with_tool(() => {
    expect run_command("run x")
      == CommandResult { exit_code: 2, stderr: "exam-desks: \"x\": no such file or folder\n" }

    write_file("row", row_dies.replace("front", "roof"))
    expect run_command("run plan row") == CommandResult {
      exit_code: 2,
      stderr: "exam-desks: row: the plan has no circuit named roof\n",
    }

    expect run_command(each("run row", "run", "")).exit_code == 2
  })
}

test "stress runs as many exams as it's asked to" with scenarios {
  with_tool(() => {
    stressed = run_command("stress plan --runs 3 --seed 9")
    expect stressed.exit_code == 0 and stressed.stdout.starts_with("Exams: 3\n")
    expect run_command("stress plan --runs 0").exit_code == 2
  })
}

test "an unknown standby exits with 2, and is quoted" with scenarios {
  with_tool(() => {
    expect run_layout(hall_and_lab().with_standby("Hall", "Annex"), Drill {}) == CommandResult {
      exit_code: 2,
      stderr: "exam-desks: plan: Hall's standby has to be another room, and \"Annex\" isn't one\n",
    }
  })
}

test "a wait that's too long exits with 2, and is named" with scenarios {
  with_tool(() => {
    write_file("plan", hall_and_lab().with_wait(901).text())
    refused = run_command(each("run plan --brief", "stress plan"))
    expect refused.exit_code == 2 and refused.stderr.contains("wait_seconds")
  })
}

test "a plan that starts two with one variant side by side exits with 2" with scenarios {
  var layout = asha_and_ben([[h1, place("H2", 2, 2, "back")]])
  layout.candidates[1].variant = "A"
  with_tool(() => {
    refused = run_layout(layout, Drill {})
    expect refused.exit_code == 2 and refused.stderr.contains("adjoins")
  })
}

// The Lab stands by for the Hall, and has no desk with a ramp.
fn two_sections() -> Layout {
  var layout = asha_and_ben([[h1, h2], [l1]]).with_standby("Hall", "Lab")
  layout.sections = ["Physics", "Maths"].map(name => plan.Section { name, questions: 5 })
  layout.candidates[1].extra_minutes = 10
  layout
}

test "the report has a restart, a takeover, a move and someone left with no desk" with scenarios {
  faults: List<drill.Fault> = [
    fault(300, :desk_crash, "H2", lasts: 5),
    fault(900, :server_crash, "Hall"),
    fault(2400, :power_cut, "front"),
  ]

  with_tool(() => {
    reported = run_layout(two_sections(), Drill { faults }, "")
    expect reported.exit_code == 0 and reported.stdout == """
      Faults
        0:05:00  desk crash: H2, until 0:05:05
        0:15:00  server crash: Hall, for good
        0:40:00  power cut: front, for good

      Takeovers
        0:16:00  Lab's server took over Hall

      Moves
        0:05:07  Ben: Hall H2 restarted
                 resumed at 0:05:07 with 0:04:58 used and 1:05:02 left, 7 s credited
                 2 answers recovered: Physics C..A.  Maths .....
        0:40:19  Ben: Hall H2 -> Lab L1
                 resumed at 0:42:26 with 0:39:01 used and 0:30:59 left, 147 s credited
                 6 answers recovered: Physics [CBDAD]  Maths B....
        0:40:20  Asha: Hall H1 -> no desk was found

      Candidates
        Name  Desk  Moves  Answers  Closed     Used     Left  Allowed  Credited  Status
        Asha  none      0     9/10     1/2  0:39:09  0:20:51  1:00:00      50 s  UNFINISHED
        Ben   L1        1    10/10     2/2  0:58:12  0:11:48  1:10:00     205 s  submitted

      Messages: 18478 sent, 0 lost, 0 repeated, 4845 stopped by a fault.
      1 of 2 finished by 1:11:36. No rule was broken.

      """
  })
}

test "stress sums up its exams" with scenarios {
  with_tool(() => {
    write_file("plan", two_sections().text())
    expect run_command("stress plan --runs 20 --seed 7") == printed([
      "Exams: 20",
      "Faults: 161",
      "Moves: 28, with 16 to another room",
      "Restarts at the same desk: 28",
      "Everyone finished, and no rule was broken.",
    ])
  })
}
