// These tests run the real main on a simulated machine.
import server/scenarios { CommandResult, run_command }

const jammed = """
  speed 36
  lanes 1
  cycle 60 60
  times 8:00 8:02 8:04
  intersection Mill
    crossing avenue 10 street 10
    eastbound right 10 arrivals 1800 900
    westbound
    northbound none
    southbound left 100 arrivals 120 120
  block 60
  intersection Oak
    crossing avenue 40 street 10
    eastbound
    westbound none
    northbound arrivals 300 300
    southbound none
  """

const jammed_report: [u8] = embed "../test/jammed.out"

fn with_tool(scene: fn()) {
  bad = jammed.replace("block 60", "block sixty")
  scenarios.run(main, autostart: false, files: [("jammed", jammed), ("bad", bad.bytes)], scene)
}

test "the whole report" with scenarios {
  with_tool(() => {
    expect run_command("jammed --rounds 2 --plans 3 -q")
      == CommandResult { stdout: jammed_report.utf8_lossy() }
  })
}

test "progress goes to standard error, and the description may come from standard input"
    with scenarios {
  with_tool(() => {
    result = run_command("- --rounds 2 --plans 1", input: jammed)
    expect result.exit_code == 0
      and result.stdout.starts_with("Best of 2 plans for 08:00 to 08:04\n")
    expect result.stderr.lines().map(line => line.cut(':').0) == ["round 1 of 2", "round 2 of 2"]
  })
}

test "a run may cover just part of the file's times" with scenarios {
  with_tool(() => {
    result = run_command("jammed --from 8:01 --to 8:03 --rounds 1 --plans 1")
    lines = result.stdout.lines()
    expect lines[0] == "Best of 1 plan for 08:01 to 08:03"
    expect lines[2].starts_with("Vehicles: 59.0 arrived")  // 30 + 15 + 4 + 10
    for span in ["--from 7:59", "--to 8:05", "--from 8:04", "--from 8:02 --to 8:01", "--to noon"] {
      expect run_command("jammed {span}") == CommandResult {
        exit_code: 2,
        stderr: "greenwave: --from and --to have to be times in order, from 08:00 to 08:04\n",
      }
    }
  })
}

test "each mistake has its message and exit code" with scenarios {
  with_tool(() => {
    expect run_command("bad") == CommandResult {
      exit_code: 1,
      stderr: "greenwave: bad:11: `block` has to be a whole number from 30 to 100000\n",
    }

    expect run_command("x")
      == CommandResult { exit_code: 2, stderr: "greenwave: \"x\": no such file or folder\n" }
    expect run_command("jammed --rounds 0").exit_code == 2
    expect run_command("--help").stdout.contains("usage")
  })
}
