// `--cycle`, which scales given timings.
import server/scenarios { CommandResult, run_command }
import ../main { Files, prints, saved, with_files }
import ../samples {
  mill_and_oak, roomy_timings, slow_quay, slow_quay_timings, typed_timings, unsafe_timings,
}

test "timings are scaled to a longer or a shorter cycle, and that report reads back"
    with scenarios {
  with_files([("avenue.txt", mill_and_oak), ("today.txt", typed_timings)], () => {
    expect run_command("avenue.txt --timings today.txt --cycle 130") == prints("mill-longer")
    span = "--from 7:04 --to 7:11"
    shorter = saved("mill-shorter")
    expect run_command("avenue.txt --timings - --cycle 80 {span}", input: roomy_timings)
      == CommandResult { stdout: shorter }
    expect run_command("avenue.txt --timings - {span}", input: shorter)
      == CommandResult { stdout: shorter.replace(", scaled from 200 s to 80 s", "") }
  })
}

test "the file's own cycle changes nothing" with scenarios {
  with_files([("avenue.txt", mill_and_oak), ("today.txt", typed_timings)], () => {
    for option in ["", " --cycle 100"] {
      expect run_command("avenue.txt --timings today.txt{option}") == prints("mill-typed")
    }
  })
}

test "the timings before are never scaled" with scenarios {
  files: Files = [
    ("avenue.txt", mill_and_oak),
    ("today.txt", typed_timings),
    ("report.txt", saved("mill-searched")),
  ]
  with_files(files, () => {
    expect run_command("avenue.txt --timings report.txt --cycle 93 --before report.txt")
      == prints("mill-scaled-compared")

    // On this cycle they would be unsafe.
    result =
      run_command("avenue.txt --timings - --cycle 80 --before today.txt", input: roomy_timings)
    expect result.exit_code == 0 and result.stdout.contains(", against 4.3 before\n")
  })
}

test "--cycle needs --timings, and a number from 1 to 600" with scenarios {
  with_files([("avenue.txt", mill_and_oak), ("today.txt", typed_timings)], () => {
    for others in ["", " --before today.txt"] {
      expect run_command("avenue.txt{others} --cycle 110")
        == CommandResult { exit_code: 2, stderr: "greenwave: --cycle needs --timings\n" }
    }

    for wrong in [" 601", " 0", " -5", " 90.5", " 90s", " long", "=", " 99999999999999999999"] {
      expect run_command("avenue.txt --timings today.txt --cycle{wrong}") == CommandResult {
        exit_code: 2,
        stderr: "greenwave: --cycle has to be a whole number from 1 to 600\n",
      }
    }

    expect run_command("avenue.txt --timings today.txt --cycle 600").exit_code == 0
    expect run_command("avenue.txt --timings today.txt --cycle 1").exit_code == 1
  })
}

test "timings that are unsafe, before or after scaling, aren't run" with scenarios {
  files: Files = [
    ("avenue.txt", mill_and_oak),
    ("unsafe.txt", unsafe_timings),
    ("tight.txt", roomy_timings.replace("east side 158-187", "east side 158-186")),
  ]
  with_files(files, () => {
    refused = run_command("avenue.txt --timings unsafe.txt")
    expect refused.exit_code == 1
    expect run_command("avenue.txt --timings unsafe.txt --cycle 200") == refused

    fault = "greenwave: tight.txt:6: Mill Street: the east side crosswalk gets 11 s, but its crossing time is 12 s (scaled from 200 s to 80 s)\n"
    expect run_command("avenue.txt --timings tight.txt --cycle 80")
      == CommandResult { exit_code: 1, stderr: fault }
    expect run_command("avenue.txt --timings tight.txt --cycle 80 --before unsafe.txt")
      == CommandResult { exit_code: 1, stderr: fault + refused.stderr }
  })
}

test "a shorter cycle is held to the avenue's own clearance and min-green" with scenarios {
  with_files([("avenue.txt", slow_quay), ("today.txt", slow_quay_timings)], () => {
    expect run_command("avenue.txt --timings today.txt --cycle 60") == CommandResult {
      exit_code: 1,
      stderr: """
        greenwave: today.txt:8: Ferry: eastbound left gets 6 s, but min-green is 7 s (scaled from 70 s to 60 s)
        greenwave: today.txt:8: Ferry: eastbound through and the east side crosswalk are 2 s apart, but the clearance is 3 s (scaled from 70 s to 60 s)
        greenwave: today.txt:8: Ferry: eastbound through and the west side crosswalk are 2 s apart, but the clearance is 3 s (scaled from 70 s to 60 s)
        greenwave: today.txt:9: Ferry: westbound through and the east side crosswalk are 2 s apart, but the clearance is 3 s (scaled from 70 s to 60 s)
        greenwave: today.txt:9: Ferry: westbound through and the west side crosswalk are 2 s apart, but the clearance is 3 s (scaled from 70 s to 60 s)
        greenwave: today.txt:10: Ferry: the east side crosswalk gets 10 s, but its crossing time is 12 s (scaled from 70 s to 60 s)
        greenwave: today.txt:11: Ferry: the west side crosswalk gets 10 s, but its crossing time is 12 s (scaled from 70 s to 60 s)

        """,
    }
  })
}
