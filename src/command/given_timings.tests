// `--timings`, which runs timings with no search.
import random
import server/scenarios { CommandResult, run_command, write_file }
import ../main { Files, prints, saved, with_files }
import ../samples { elm, mill_and_oak, slow_quay, slow_quay_timings, typed_timings }

fn after_two_lines(report: Str) -> Text { report.lines()[2..].join("\n") + "\n" }

test "a saved report's timings are run with no search or progress" with scenarios {
  with_files([("avenue.txt", mill_and_oak), ("report.txt", saved("mill-searched"))], () => {
    rest = after_two_lines(saved("mill-searched"))
    for ignored in ["", " --rounds 1000000 --plans 7 --seed 9"] {
      expect run_command("avenue.txt --timings report.txt{ignored}") == CommandResult {
        stdout: "Given timings for 07:00 to 07:12\nDelay: 1.5 vehicle-hours\n{rest}",
      }
    }
  })
}

test "timings typed by hand are run as written, for part of the times" with scenarios {
  with_files([("avenue.txt", mill_and_oak)], () => {
    expected = prints("mill-typed-part")
    expect run_command("avenue.txt --timings - --from 7:04 --to 7:11", input: typed_timings)
      == expected
    write_file("latin.txt", concat([[0xe9, '\n'], typed_timings]))
    expect run_command("- --timings latin.txt --from 7:04 --to 7:11", input: mill_and_oak)
      == expected
  })
}

test "timings are run with the avenue's own settings, and a full bay backs up its block"
    with scenarios {
  with_files([("avenue.txt", slow_quay), ("today.txt", slow_quay_timings)], () => {
    expect run_command("avenue.txt --timings today.txt") == prints("slow-quay-typed")
  })
}

test "any report reads back to the same figures and chart" (seed: u32) with scenarios {
  set_time_limit(120s)
  var rng = random.new(seed)
  described = samples.description(samples.quick_jam_avenue(edit rng))
  with_files([("avenue.txt", described)], () => {
    found = run_command("avenue.txt --from 8:01 --rounds 1 --plans 2 -q").stdout
    again = run_command("avenue.txt --from 8:01 --timings -", input: found).stdout
    expect again.lines()[1] == found.lines()[1].cut_text(", against").0
    expect after_two_lines(again) == after_two_lines(found)
  })
}

test "a sixth of a vehicle that waits behind flowing traffic is a queue of 1 m" with scenarios {
  burst = """
    lanes 1
    times 7:00 7:01 7:10
    intersection A
    crossing avenue 8 street 8
    eastbound bay 300 arrivals 1810 0
    westbound none
    northbound none
    southbound none
    """
  with_files([("avenue.txt", burst)], () => {
    expect run_command("avenue.txt --timings -", input: saved("burst")) == prints("burst")
  })
}

test "timings that can't be used have their messages and exit codes" with scenarios {
  files: Files = [
    ("avenue.txt", mill_and_oak),
    ("today.txt", typed_timings.replace("(10)", "(12)")),
  ]
  with_files(files, () => {
    expect run_command("avenue.txt --timings today.txt") == CommandResult {
      exit_code: 1,
      stderr: "greenwave: today.txt:9: southbound through: 70-80 lasts 10 s, and not 12\n",
    }

    unsafe = typed_timings.replace("70-80 (10)", "70-74").replace("70-78", "70-83")
    expect run_command("avenue.txt --timings -", input: unsafe) == CommandResult {
      exit_code: 1,
      stderr: """
        greenwave: -:9: Mill Street: southbound through gets 4 s, but min-green is 5 s
        greenwave: -:10: Oak: eastbound right and the south side crosswalk are green together

        """,
    }

    expect run_command("avenue.txt --timings x")
      == CommandResult { exit_code: 2, stderr: "greenwave: \"x\": no such file or folder\n" }
    expect run_command("- --timings -", input: mill_and_oak) == CommandResult {
      exit_code: 2,
      stderr: "greenwave: only one file can be `-`, for standard input\n",
    }
  })
}

test "a file with two reports is refused by both options" with scenarios {
  with_files([("avenue.txt", elm), ("both.txt", saved("elm-typed") + saved("elm-best"))], () => {
    for option in ["--timings", "--before"] {
      expect run_command("avenue.txt {option} both.txt") == CommandResult {
        exit_code: 1,
        stderr: "greenwave: both.txt:48: `TIMINGS` is given twice, but a file can only have one plan\n",
      }
    }
  })
}
