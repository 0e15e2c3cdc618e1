// `--before`, which compares two plans and may keep the earlier one.
import server/scenarios { CommandResult, run_command, write_file }
import ../main { Files, full_search, prints, saved, with_files }
import ../samples { elm, mill_and_oak, typed_timings, unsafe_timings }

test "the search's best is compared with the timings before" with scenarios {
  set_time_limit(120s)
  with_files([("avenue.txt", elm), ("today.txt", saved("elm-typed"))], () => {
    expect run_command("avenue.txt --before today.txt {full_search}") == prints("elm-retimed")
  })
}

test "timings are kept if the search only matches them" with scenarios {
  set_time_limit(120s)
  with_files([("avenue.txt", elm), ("report.txt", saved("elm-best"))], () => {
    expect run_command("avenue.txt --before report.txt {full_search}") == prints("elm-kept")
  })
}

test "better timings aren't kept if their cycle is outside the range" with scenarios {
  set_time_limit(120s)
  files: Files = [
    ("avenue.txt", elm.replace("cycle 50 50", "cycle 80 80")),
    ("report.txt", saved("elm-best")),
  ]
  with_files(files, () => {
    expect run_command("avenue.txt --before report.txt {full_search}") == prints("elm-out-of-range")
  })
}

// With no traffic, every plan ties. The search can't fit this avenue in less than 46 s.
test "the range for keeping is the office's own, with both its ends" with scenarios {
  empty = """
    times 7:00 7:01
    intersection Corner
      crossing avenue 10 street 10
      eastbound right 100 arrivals 0
      westbound none
      northbound right 100 arrivals 0
      southbound none
    """
  typed = """
    TIMINGS
    All the lights share a cycle of 30 s
    Intersection
    Corner eastbound - - 0-10 south side 14-24
    westbound - - - north side 14-24
    northbound - - 0-10 east side 14-24
    southbound - - - west side 14-24
    """
  with_files([("30.txt", typed)], () => {
    search = "- --rounds 1 --plans 1"
    write_file("60.txt", run_command(search, input: "cycle 60 60\n{empty}").stdout)
    for (file, range, title) in [
      ("30.txt", "29 60", "Timings kept"),
      ("30.txt", "30 60", "Timings kept"),
      ("30.txt", "31 60", "Best of"),
      ("60.txt", "30 60", "Timings kept"),
      ("60.txt", "30 59", "Best of"),
    ] {
      result = run_command("{search} --before {file}", input: "cycle {range}\n{empty}")
      expect result.stdout.starts_with(title)
    }
  })
}

test "a kept report is all for the timings before, and the search is the usual one" with scenarios {
  with_files([("avenue.txt", elm), ("report.txt", saved("elm-best"))], () => {
    kept = run_command("avenue.txt --before report.txt --rounds 2 --plans 2")
    expect kept.stderr == run_command("avenue.txt --rounds 2 --plans 2").stderr
    expect kept.stdout == saved("elm-kept")
    expect run_command("avenue.txt --timings -", input: kept.stdout)
      == run_command("avenue.txt --timings report.txt")
  })
}

test "two files are compared, and the report is for --timings even if it's worse" with scenarios {
  files: Files = [
    ("avenue.txt", mill_and_oak.replace("cycle 60 120", "cycle 60 90")),
    ("edited.txt", typed_timings.replace("24-30 north side 70-20", "- north side 0-100")),
    ("report.txt", saved("mill-searched")),
  ]
  with_files(files, () => {
    expect run_command("avenue.txt --timings edited.txt --before report.txt")
      == prints("mill-compared")
  })
}

test "timings before are checked ahead of any search, and both files' problems are listed"
    with scenarios {
  with_files([("avenue.txt", mill_and_oak), ("today.txt", unsafe_timings)], () => {
    faults = """
      greenwave: today.txt:8: Mill Street: the east side crosswalk gets 11 s, but its crossing time is 12 s
      greenwave: today.txt:10: Oak: eastbound through and northbound left are 3 s apart, but the clearance is 4 s
      greenwave: today.txt:10: Oak: the south side crosswalk and northbound left are 3 s apart, but the clearance is 4 s
      greenwave: today.txt:11: Oak: westbound through and northbound left are 3 s apart, but the clearance is 4 s

      """
    expect run_command("avenue.txt --before today.txt")
      == CommandResult { exit_code: 1, stderr: faults }
    expect run_command("avenue.txt --before today.txt --timings avenue.txt") == CommandResult {
      exit_code: 1,
      stderr: "greenwave: avenue.txt:1: no line is just `TIMINGS`\n{faults}",
    }

    for files in [
      "avenue.txt --timings today.txt --before x",
      "- --before -",
      "avenue.txt --timings - --before -",
    ] {
      result = run_command(files, input: mill_and_oak)
      expect result.exit_code == 2 and result.stdout.is_empty()
    }
  })
}
