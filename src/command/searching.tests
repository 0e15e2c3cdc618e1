// The search, and its report.
import server/scenarios { run_command }
import ../main { full_search, prints, with_files }
import ../samples { jammed, quay_and_ferry }

test "the whole report" with scenarios {
  with_files([("jammed", jammed)], () => {
    expect run_command("jammed --rounds 2 --plans 3 -q") == prints("jammed")
  })
}

// Any change to the search's path is likely to change this report.
test "a seed always leads to the same plan" with scenarios {
  set_time_limit(120s)
  with_files([], () => {
    expect run_command("- -q --rounds 20 --plans 64 --seed 3", input: quay_and_ferry)
      == prints("quay-searched")
  })
}

test "progress goes to standard error, and the description may come from standard input"
    with scenarios {
  with_files([], () => {
    result = run_command("- --rounds 2 --plans 1", input: jammed)
    expect result.exit_code == 0
      and result.stdout.starts_with("Best of 2 plans for 08:00 to 08:04\n")
    expect result.stderr.lines().map(line => line.cut(':').0) == ["round 1 of 2", "round 2 of 2"]
  })
}

// A crossing between blocks, whose walk is shorter than `min-green`.
fn school(cycle: Int, until: Str, hourly: Int) -> Text {
  """
    min-green 20
    cycle {cycle} {cycle}
    times 7:00 {until}
    intersection School
    crossing avenue 10 street 1
    eastbound arrivals {hourly}
    westbound none
    northbound none
    southbound none
    """
}

fn school_timings(cycle: Int, green: Str, walk: Str) -> Text {
  """
    TIMINGS
    All the lights share a cycle of {cycle} s.
    Intersection
    School eastbound - {green} - south side {green}
    westbound - - - north side {green}
    northbound - - - east side {walk}
    southbound - - - west side {walk}
    """
}

test "a school crossing only holds up the avenue for its walk" with scenarios {
  set_time_limit(120s)
  with_files(
    [("avenue.txt", school(60, "8:00", 2200)), ("today.txt", school_timings(60, "25-57", "1-21"))],
    () => {
      expect run_command("avenue.txt --before today.txt {full_search}") == prints("school")
    },
  )
}

test "a school crossing's cycle only needs room for its walk" with scenarios {
  set_time_limit(120s)
  with_files(
    [("avenue.txt", school(38, "7:10", 1500)), ("today.txt", school_timings(48, "0-20", "24-44"))],
    () => {
      expect run_command("avenue.txt --before today.txt {full_search}") == prints("school-short")
    },
  )
}
