// The description's `cycle` range, which binds a search but not given timings.
import random
import server/scenarios { CommandResult, run_command }
import ../avenue { Avenue, Settings }
import ../main { Files, prints, saved, with_files }
import ../reader { sample }
import ../report
import ../samples { quay_and_ferry, slow_quay, slow_quay_timings, t_junction }
import ../timetable { Timetable }
import ../timing { Cycle, max_cycle }

test "safe timings are run, even if no plan of the search's would fit the range" with scenarios {
  files: Files = [
    ("junction.txt", "{each("", "cycle 40 50", "cycle 20 30")}\n{t_junction}"),
    ("typed.txt", saved("junction-typed")),
    ("short.txt", saved("junction-short")),
  ]
  with_files(files, () => {
    for (options, report) in [
      ("typed.txt", "junction-typed"),
      ("short.txt", "junction-short"),
      ("short.txt --cycle 90 --before typed.txt --to 7:10", "junction-scaled"),
    ] {
      expect run_command("junction.txt --timings {options}") == prints(report)
    }
  })
}

test "a search that can't fit the range says what cycle it needs" with scenarios {
  files: Files = [
    ("junction.txt", "cycle 20 30\n{t_junction}"),
    ("typed.txt", saved("junction-typed")),
  ]
  with_files(files, () => {
    for options in ["", " --before typed.txt -q", " --to noon --before missing.txt"] {
      expect run_command("junction.txt{options}") == CommandResult {
        exit_code: 1,
        stderr: "greenwave: junction.txt:3: the search needs a cycle of 45 s for this intersection, but the longest allowed is 30 s\n",
      }
    }
  })
}

fn run_in_range(avenue: Avenue, shortest: Cycle, longest: Cycle, options: Str) -> CommandResult {
  settings = Settings { ..avenue.settings, shortest_cycle: shortest, longest_cycle: longest }
  run_command("- --to 8:01 -q {options}", input: samples.description(Avenue { ..avenue, settings }))
}

fn search_changed_sample(was: Str, now: Str) -> CommandResult {
  expect sample.contains(was)
  run_command("- --to 7:01 --rounds 1 --plans 1 -q", input: sample.replace(was, now))
}

fn refusal(line: Int, needed: Int, allowed: Int) -> CommandResult {
  CommandResult {
    exit_code: 1,
    stderr: "greenwave: -:{line}: the search needs a cycle of {needed} s for this intersection, but the longest allowed is {allowed} s\n",
  }
}

test "a search is refused at the intersection that needs the most, the first if several do"
    with scenarios {
  with_files([], () => {
    expect search_changed_sample("60 120", "40 58").exit_code == 0
    expect search_changed_sample("60 120", "40 57") == refusal(6, 58, 57)
    expect search_changed_sample("avenue 18", "avenue 200") == refusal(13, 217, 120)
    expect run_in_range(samples.straight_pair(100, 0, "9:00"), 1, 27, "") == refusal(8, 28, 27)
  })
}

test "the cycle that a refused search needs allows for a spare slot" with scenarios {
  described = quay_and_ferry.replace("left 10 ", "").replace("westbound   right 5", "westbound")
  with_files([("avenue.txt", "cycle 30 40\n{described}")], () => {
    expect run_command("avenue.txt -q") == CommandResult {
      exit_code: 1,
      stderr: "greenwave: avenue.txt:11: the search needs a cycle of 45 s for this intersection, but the longest allowed is 40 s\n",
    }
  })
}

test "a range that has its longest first is a mistake, even with --timings" with scenarios {
  described = slow_quay.replace("times", "cycle 60 59\ntimes")
  with_files([("avenue.txt", described), ("today.txt", slow_quay_timings)], () => {
    expect run_command("avenue.txt --timings today.txt") == CommandResult {
      exit_code: 1,
      stderr: "greenwave: avenue.txt:6: the longest cycle has to be a whole number from 60 to 600\n",
    }
  })
}

test "the cycle range makes no difference to given timings" (seed: u32) with scenarios {
  set_time_limit(120s)
  var rng = random.new(seed)
  avenue = samples.quick_jam_avenue(edit rng)
  timetable = Timetable.of(samples.random_plan(edit rng, avenue))
  longest = rng.between(1, avenue.first_cycle_to_try() + 10)
  options = "--timings a{each("", " --cycle 600", " --before a")}"
  with_files([("a", report.timings(avenue, timetable))], () => {
    result = run_in_range(avenue, rng.between(1, longest), longest, options)
    expect result.exit_code == 0 and result == run_in_range(avenue, 1, max_cycle, options)
  })
}

test "the cycle that a refused search asks for is the least that it accepts" (seed: u32)
    with scenarios {
  set_time_limit(120s)
  var rng = random.new(seed)
  avenue = samples.quick_jam_avenue(edit rng)
  options = "--rounds 2 --plans 3"
  with_files([], () => {
    message = run_in_range(avenue, 1, 1, options).stderr
    rest = message.cut_text("a cycle of ").1 else panic("no search fits in 1 s")
    needed = rest.cut(' ').0.to_int() else panic("the message has a number")
    expect run_in_range(avenue, 1, needed, options).stdout.contains("a cycle of {needed} s.")
    refused = run_in_range(avenue, 1, needed - 1, options)
    expect refused.exit_code == 1 and refused.stdout.is_empty()
    expect refused.stderr.contains("the search needs a cycle of {needed} s")
  })
}
