// These tests run the real main on a simulated machine.
import random
import server/scenarios { CommandResult, run_command, write_file }
import ./samples { elm, mill_and_oak, roomy_timings, t_junction, typed_timings }

const reports = embed "../test/reports/"

type Files = List<(Text, Text)>  // Each one's name and text.

// Runs a scene on a machine that has just these files.
fn with_files(files: Files, scene: fn()) {
  on_disk = files.map(((name, text)) => (name[..], text.bytes))
  scenarios.run(main, autostart: false, files: on_disk, scene)
}

// Returns the text of test/reports/NAME.out.
fn saved(name: Str) -> Text {
  (_, bytes) =
    reports.first_where(((file, _)) => file == "{name}.out") else panic("no report has that name")
  bytes.utf8_lossy()
}

// The result of a command that prints that report, and nothing else.
fn prints(name: Str) -> CommandResult { CommandResult { stdout: saved(name) } }

const jammed = """
  speed 36
  lanes 1
  cycle 60 60
  times 8:00 8:02 8:04
  intersection Mill
    crossing avenue 10 street 10
    eastbound right 10 arrivals 1800 900
    westbound
    northbound none
    southbound left 100 arrivals 120 120
  block 60
  intersection Oak
    crossing avenue 40 street 10
    eastbound
    westbound none
    northbound arrivals 300 300
    southbound none
  """

test "the whole report" with scenarios {
  with_files([("jammed", jammed)], () => {
    expect run_command("jammed --rounds 2 --plans 3 -q") == prints("jammed")
  })
}

test "progress goes to standard error, and the description may come from standard input"
    with scenarios {
  with_files([], () => {
    result = run_command("- --rounds 2 --plans 1", input: jammed)
    expect result.exit_code == 0
      and result.stdout.starts_with("Best of 2 plans for 08:00 to 08:04\n")
    expect result.stderr.lines().map(line => line.cut(':').0) == ["round 1 of 2", "round 2 of 2"]
  })
}

test "a run may cover just part of the file's times" with scenarios {
  with_files([("jammed", jammed)], () => {
    result = run_command("jammed --from 8:01 --to 8:03 --rounds 1 --plans 1")
    lines = result.stdout.lines()
    expect lines[0] == "Best of 1 plan for 08:01 to 08:03"
    expect lines[2].starts_with("Vehicles: 59.0 arrived")  // 30 + 15 + 4 + 10
    for span in ["--from 7:59", "--to 8:05", "--from 8:04", "--from 8:02 --to 8:01", "--to noon"] {
      expect run_command("jammed {span}") == CommandResult {
        exit_code: 2,
        stderr: "greenwave: --from and --to have to be times in order, from 08:00 to 08:04\n",
      }
    }
  })
}

test "each mistake has its message and exit code" with scenarios {
  with_files([("jammed", jammed), ("bad", jammed.replace("block 60", "block sixty"))], () => {
    expect run_command("bad") == CommandResult {
      exit_code: 1,
      stderr: "greenwave: bad:11: `block` has to be a whole number from 30 to 100000\n",
    }

    expect run_command("x")
      == CommandResult { exit_code: 2, stderr: "greenwave: \"x\": no such file or folder\n" }
    expect run_command("jammed --rounds 0").exit_code == 2
    expect run_command("--help").stdout.contains("usage")
  })
}

fn after_two_lines(report: Str) -> Text { report.lines()[2..].join("\n") + "\n" }

test "a saved report's timings are run with no search or progress" with scenarios {
  with_files([("avenue.txt", mill_and_oak), ("report.txt", saved("mill-searched"))], () => {
    rest = after_two_lines(saved("mill-searched"))
    for ignored in ["", " --rounds 1000000 --plans 7 --seed 9"] {
      expect run_command("avenue.txt --timings report.txt{ignored}") == CommandResult {
        stdout: "Given timings for 07:00 to 07:12\nDelay: 1.5 vehicle-hours\n{rest}",
      }
    }
  })
}

test "timings typed by hand are run as written, for part of the times" with scenarios {
  with_files([("avenue.txt", mill_and_oak)], () => {
    expected = prints("mill-typed-part")
    expect run_command("avenue.txt --timings - --from 7:04 --to 7:11", input: typed_timings)
      == expected
    write_file("latin.txt", concat([[0xe9, '\n'], typed_timings]))
    expect run_command("- --timings latin.txt --from 7:04 --to 7:11", input: mill_and_oak)
      == expected
  })
}

test "any report reads back to the same figures and chart" (seed: u32) with scenarios {
  set_time_limit(120s)
  var rng = random.new(seed)
  described = samples.description(samples.random_avenue(edit rng))
  with_files([("avenue.txt", described)], () => {
    found = run_command("avenue.txt --from 8:01 --rounds 1 --plans 2 -q").stdout
    again = run_command("avenue.txt --from 8:01 --timings -", input: found).stdout
    expect again.lines()[1] == found.lines()[1].cut_text(", against").0
    expect after_two_lines(again) == after_two_lines(found)
  })
}

test "timings that can't be used have their messages and exit codes" with scenarios {
  files: Files = [
    ("avenue.txt", mill_and_oak),
    ("today.txt", typed_timings.replace("(10)", "(12)")),
  ]
  with_files(files, () => {
    expect run_command("avenue.txt --timings today.txt") == CommandResult {
      exit_code: 1,
      stderr: "greenwave: today.txt:9: southbound through: 70-80 lasts 10 s, and not 12\n",
    }

    unsafe = typed_timings.replace("70-80 (10)", "70-74").replace("70-78", "70-83")
    expect run_command("avenue.txt --timings -", input: unsafe) == CommandResult {
      exit_code: 1,
      stderr: """
        greenwave: -:9: Mill Street: southbound through gets 4 s, but min-green is 5 s
        greenwave: -:10: Oak: eastbound right and the south side crosswalk are green together

        """,
    }

    expect run_command("avenue.txt --timings x")
      == CommandResult { exit_code: 2, stderr: "greenwave: \"x\": no such file or folder\n" }
    expect run_command("- --timings -", input: mill_and_oak) == CommandResult {
      exit_code: 2,
      stderr: "greenwave: only one file can be `-`, for standard input\n",
    }
  })
}

// This is enough to find the best plan for one intersection.
const full_search = "-q --rounds 40 --plans 128"

test "the search's best is compared with the timings before" with scenarios {
  set_time_limit(120s)
  with_files([("avenue.txt", elm), ("today.txt", saved("elm-typed"))], () => {
    expect run_command("avenue.txt --before today.txt {full_search}") == prints("elm-retimed")
  })
}

test "timings are kept if the search only matches them" with scenarios {
  set_time_limit(120s)
  with_files([("avenue.txt", elm), ("report.txt", saved("elm-best"))], () => {
    expect run_command("avenue.txt --before report.txt {full_search}") == prints("elm-kept")
  })
}

test "better timings aren't kept if their cycle is outside the range" with scenarios {
  set_time_limit(120s)
  files: Files = [
    ("avenue.txt", elm.replace("cycle 50 50", "cycle 80 80")),
    ("report.txt", saved("elm-best")),
  ]
  with_files(files, () => {
    expect run_command("avenue.txt --before report.txt {full_search}") == prints("elm-out-of-range")
  })
}

// With no traffic, every plan ties. The search can't fit this avenue in less than 46 s.
test "the range for keeping is the office's own, with both its ends" with scenarios {
  empty = """
    times 7:00 7:01
    intersection Corner
      crossing avenue 10 street 10
      eastbound right 100 arrivals 0
      westbound none
      northbound right 100 arrivals 0
      southbound none
    """
  typed = """
    TIMINGS
    All the lights share a cycle of 30 s
    Intersection
    Corner eastbound - - 0-10 south side 14-24
    westbound - - - north side 14-24
    northbound - - 0-10 east side 14-24
    southbound - - - west side 14-24
    """
  with_files([("30.txt", typed)], () => {
    search = "- --rounds 1 --plans 1"
    write_file("60.txt", run_command(search, input: "cycle 60 60\n{empty}").stdout)
    for (file, range, title) in [
      ("30.txt", "29 60", "Timings kept"),
      ("30.txt", "30 60", "Timings kept"),
      ("30.txt", "31 60", "Best of"),
      ("60.txt", "30 60", "Timings kept"),
      ("60.txt", "30 59", "Best of"),
    ] {
      result = run_command("{search} --before {file}", input: "cycle {range}\n{empty}")
      expect result.stdout.starts_with(title)
    }
  })
}

test "a kept report is all for the timings before, and the search is the usual one" with scenarios {
  with_files([("avenue.txt", elm), ("report.txt", saved("elm-best"))], () => {
    kept = run_command("avenue.txt --before report.txt --rounds 2 --plans 2")
    expect kept.stderr == run_command("avenue.txt --rounds 2 --plans 2").stderr
    expect kept.stdout == saved("elm-kept")
    expect run_command("avenue.txt --timings -", input: kept.stdout)
      == run_command("avenue.txt --timings report.txt")
  })
}

test "two files are compared, and the report is for --timings even if it's worse" with scenarios {
  files: Files = [
    ("avenue.txt", mill_and_oak.replace("cycle 60 120", "cycle 60 90")),
    ("edited.txt", typed_timings.replace("24-30 north side 70-20", "- north side 0-100")),
    ("report.txt", saved("mill-searched")),
  ]
  with_files(files, () => {
    expect run_command("avenue.txt --timings edited.txt --before report.txt")
      == prints("mill-compared")
  })
}

const unsafe_timings = """
  Read from the controllers on 4 January.

  TIMINGS
  All the lights share a cycle of 100 s.
  Intersection Approach Left Through Right Crosswalk Walk
  Mill Street eastbound 0-8 12-50 12-50 south side 84-96
    westbound 0-8 12-50 - north side 84-96
    northbound 54-66 54-66 54-66 east side 84-95
    southbound - 70-80 (10) - west side 84-96
  Oak eastbound - 2-52 14-52 south side 2-10
    westbound 56-62 2-62 - north side 2-62
    northbound 82-99 - 82-98 east side 66-78
    southbound - - - west side 66-78

  """

test "timings before are checked ahead of any search, and both files' problems are listed"
    with scenarios {
  with_files([("avenue.txt", mill_and_oak), ("today.txt", unsafe_timings)], () => {
    faults = """
      greenwave: today.txt:8: Mill Street: the east side crosswalk gets 11 s, but its crossing time is 12 s
      greenwave: today.txt:10: Oak: eastbound through and northbound left are 3 s apart, but the clearance is 4 s
      greenwave: today.txt:10: Oak: the south side crosswalk and northbound left are 3 s apart, but the clearance is 4 s
      greenwave: today.txt:11: Oak: westbound through and northbound left are 3 s apart, but the clearance is 4 s

      """
    expect run_command("avenue.txt --before today.txt")
      == CommandResult { exit_code: 1, stderr: faults }
    expect run_command("avenue.txt --before today.txt --timings avenue.txt") == CommandResult {
      exit_code: 1,
      stderr: "greenwave: avenue.txt:1: no line is just `TIMINGS`\n{faults}",
    }

    for files in [
      "avenue.txt --timings today.txt --before x",
      "- --before -",
      "avenue.txt --timings - --before -",
    ] {
      result = run_command(files, input: mill_and_oak)
      expect result.exit_code == 2 and result.stdout.is_empty()
    }
  })
}

test "timings are scaled to a longer or a shorter cycle, and that report reads back"
    with scenarios {
  with_files([("avenue.txt", mill_and_oak), ("today.txt", typed_timings)], () => {
    expect run_command("avenue.txt --timings today.txt --cycle 130") == prints("mill-longer")
    span = "--from 7:04 --to 7:11"
    shorter = saved("mill-shorter")
    expect run_command("avenue.txt --timings - --cycle 80 {span}", input: roomy_timings)
      == CommandResult { stdout: shorter }
    expect run_command("avenue.txt --timings - {span}", input: shorter)
      == CommandResult { stdout: shorter.replace(", scaled from 200 s to 80 s", "") }
  })
}

test "the file's own cycle changes nothing" with scenarios {
  with_files([("avenue.txt", mill_and_oak), ("today.txt", typed_timings)], () => {
    for option in ["", " --cycle 100"] {
      expect run_command("avenue.txt --timings today.txt{option}") == prints("mill-typed")
    }
  })
}

test "the timings before are never scaled" with scenarios {
  files: Files = [
    ("avenue.txt", mill_and_oak),
    ("today.txt", typed_timings),
    ("report.txt", saved("mill-searched")),
  ]
  with_files(files, () => {
    expect run_command("avenue.txt --timings report.txt --cycle 93 --before report.txt")
      == prints("mill-scaled-compared")

    // On this cycle they would be unsafe.
    result =
      run_command("avenue.txt --timings - --cycle 80 --before today.txt", input: roomy_timings)
    expect result.exit_code == 0 and result.stdout.contains(", against 4.3 before\n")
  })
}

test "--cycle needs --timings, and a number from 1 to 600" with scenarios {
  with_files([("avenue.txt", mill_and_oak), ("today.txt", typed_timings)], () => {
    for others in ["", " --before today.txt"] {
      expect run_command("avenue.txt{others} --cycle 110")
        == CommandResult { exit_code: 2, stderr: "greenwave: --cycle needs --timings\n" }
    }

    for wrong in [" 601", " 0", " -5", " 90.5", " 90s", " long", "=", " 99999999999999999999"] {
      expect run_command("avenue.txt --timings today.txt --cycle{wrong}") == CommandResult {
        exit_code: 2,
        stderr: "greenwave: --cycle has to be a whole number from 1 to 600\n",
      }
    }

    expect run_command("avenue.txt --timings today.txt --cycle 600").exit_code == 0
    expect run_command("avenue.txt --timings today.txt --cycle 1").exit_code == 1
  })
}

test "timings that are unsafe, before or after scaling, aren't run" with scenarios {
  files: Files = [
    ("avenue.txt", mill_and_oak),
    ("unsafe.txt", unsafe_timings),
    ("tight.txt", roomy_timings.replace("east side 158-187", "east side 158-186")),
  ]
  with_files(files, () => {
    refused = run_command("avenue.txt --timings unsafe.txt")
    expect refused.exit_code == 1
    expect run_command("avenue.txt --timings unsafe.txt --cycle 200") == refused

    fault = "greenwave: tight.txt:6: Mill Street: the east side crosswalk gets 11 s, but its crossing time is 12 s (scaled from 200 s to 80 s)\n"
    expect run_command("avenue.txt --timings tight.txt --cycle 80")
      == CommandResult { exit_code: 1, stderr: fault }
    expect run_command("avenue.txt --timings tight.txt --cycle 80 --before unsafe.txt")
      == CommandResult { exit_code: 1, stderr: fault + refused.stderr }
  })
}

test "a sixth of a vehicle that waits behind flowing traffic is a queue of 1 m" with scenarios {
  burst = """
    lanes 1
    times 7:00 7:01 7:10
    intersection A
    crossing avenue 8 street 8
    eastbound bay 300 arrivals 1810 0
    westbound none
    northbound none
    southbound none
    """
  with_files([("avenue.txt", burst)], () => {
    expect run_command("avenue.txt --timings -", input: saved("burst")) == prints("burst")
  })
}

test "a file with two reports is refused by both options" with scenarios {
  with_files([("avenue.txt", elm), ("both.txt", saved("elm-typed") + saved("elm-best"))], () => {
    for option in ["--timings", "--before"] {
      expect run_command("avenue.txt {option} both.txt") == CommandResult {
        exit_code: 1,
        stderr: "greenwave: both.txt:48: `TIMINGS` is given twice, but a file can only have one plan\n",
      }
    }
  })
}

test "safe timings are run, even if no plan of the search's would fit the range" with scenarios {
  files: Files = [
    ("junction.txt", "{each("", "cycle 40 50", "cycle 20 30")}\n{t_junction}"),
    ("typed.txt", saved("junction-typed")),
    ("short.txt", saved("junction-short")),
  ]
  with_files(files, () => {
    for (options, report) in [
      ("typed.txt", "junction-typed"),
      ("short.txt", "junction-short"),
      ("short.txt --cycle 90 --before typed.txt --to 7:10", "junction-scaled"),
    ] {
      expect run_command("junction.txt --timings {options}") == prints(report)
    }
  })
}

test "a search that can't fit the range says what cycle it needs" with scenarios {
  files: Files = [
    ("junction.txt", "cycle 20 30\n{t_junction}"),
    ("typed.txt", saved("junction-typed")),
  ]
  with_files(files, () => {
    for options in ["", " --before typed.txt -q"] {
      expect run_command("junction.txt{options}") == CommandResult {
        exit_code: 1,
        stderr: "greenwave: junction.txt:3: the search needs a cycle of 45 s for this intersection, but the longest allowed is 30 s\n",
      }
    }
  })
}

fn run_in_range(avenue: Avenue, shortest: Cycle, longest: Cycle, options: Str) -> CommandResult {
  settings = Settings { ..avenue.settings, shortest_cycle: shortest, longest_cycle: longest }
  run_command("- --to 8:01 -q {options}", input: samples.description(Avenue { ..avenue, settings }))
}

test "the cycle range makes no difference to given timings" (seed: u32) with scenarios {
  set_time_limit(120s)
  var rng = random.new(seed)
  avenue = samples.random_avenue(edit rng)
  timetable = Timetable.of(samples.random_plan(edit rng, avenue))
  longest = rng.between(1, avenue.shortest_cycle() + 10)
  options = "--timings a{each("", " --cycle 600", " --before a")}"
  with_files([("a", report.timings(avenue, timetable))], () => {
    result = run_in_range(avenue, rng.between(1, longest), longest, options)
    expect result.exit_code == 0 and result == run_in_range(avenue, 1, max_cycle, options)
  })
}

test "the cycle that a refused search asks for is the least that it accepts" (seed: u32)
    with scenarios {
  set_time_limit(120s)
  var rng = random.new(seed)
  avenue = samples.random_avenue(edit rng)
  options = "--rounds 2 --plans 3"
  with_files([], () => {
    message = run_in_range(avenue, 1, 1, options).stderr
    rest = message.cut_text("a cycle of ").1 else panic("no search fits in 1 s")
    needed = rest.cut(' ').0.to_int() else panic("the message has a number")
    expect run_in_range(avenue, 1, needed, options).stdout.contains("a cycle of {needed} s.")
    refused = run_in_range(avenue, 1, needed - 1, options)
    expect refused.exit_code == 1 and refused.stdout.is_empty()
    expect refused.stderr.contains("the search needs a cycle of {needed} s")
  })
}

// A crossing between blocks, whose walk is shorter than `min-green`.
fn school(cycle: Int, until: Str, hourly: Int) -> Text {
  """
    min-green 20
    cycle {cycle} {cycle}
    times 7:00 {until}
    intersection School
    crossing avenue 10 street 1
    eastbound arrivals {hourly}
    westbound none
    northbound none
    southbound none
    """
}

fn school_timings(cycle: Int, green: Str, walk: Str) -> Text {
  """
    TIMINGS
    All the lights share a cycle of {cycle} s.
    Intersection
    School eastbound - {green} - south side {green}
    westbound - - - north side {green}
    northbound - - - east side {walk}
    southbound - - - west side {walk}
    """
}

test "a school crossing only holds up the avenue for its walk" with scenarios {
  set_time_limit(120s)
  with_files(
    [("avenue.txt", school(60, "8:00", 2200)), ("today.txt", school_timings(60, "25-57", "1-21"))],
    () => {
      expect run_command("avenue.txt --before today.txt {full_search}") == prints("school")
    },
  )
}

test "a school crossing's cycle only needs room for its walk" with scenarios {
  set_time_limit(120s)
  with_files(
    [("avenue.txt", school(38, "7:10", 1500)), ("today.txt", school_timings(48, "0-20", "24-44"))],
    () => {
      expect run_command("avenue.txt --before today.txt {full_search}") == prints("school-short")
    },
  )
}
