import random
import ./samples
import ./timing { Choice, Green, LeftTurn, Needs, Timing, never_green }

// Only eastbound through has a share. It's green from 0 to 20, and everyone walks from 24 to 36.
fn corner(changes: [(Signal, Int, Int)]) -> List<Text> {
  var is_used = [[false; 3]; 4], by_signal = [never_green; signal_count]
  is_used[0][1] = true
  by_signal[1] = Green { start: 0, seconds: 20 }
  for row in 0..4 { by_signal[4 * row + 3] = Green { start: 24, seconds: 12 } }
  for (signal, start, seconds) in changes { by_signal[signal.index()] = Green { start, seconds } }
  needs = Needs { clearance: 4, min_green: 5, to_cross_avenue: 12, to_cross_street: 8, is_used }
  greens = Greens.new(needs, 60, by_signal)
  find(greens).map(fault => fault.describe(greens))
}

test "the clearance is kept after each green, also across the cycle's end" {
  expect corner([]).is_empty() and corner([(:walkers(:east), 24, 32)]).is_empty()
  both = "eastbound through and the east side crosswalk"
  expect corner([(:walkers(:east), 23, 12)]) == ["{both} are 3 s apart, but the clearance is 4 s"]
  expect corner([(:walkers(:east), 24, 33)]) == ["{both} are 3 s apart, but the clearance is 4 s"]
  expect corner([(:walkers(:east), 24, 36)]) == ["{both} are 0 s apart, but the clearance is 4 s"]
  for (start, seconds) in [(24, 37), (19, 12), (0, 20), (2, 12), (0, 60)] {
    expect corner([(:walkers(:east), start, seconds)]) == ["{both} are green together"]
  }
}

test "each crosswalk needs its own crossing time, and may be green throughout" {
  expect corner([(:walkers(:north), 24, 8), (:walkers(:south), 0, 60)]).is_empty()
  expect corner([(:walkers(:north), 24, 7), (:walkers(:east), 24, 11), (:walkers(:west), 0, 0)])
    == [
      "the north side crosswalk gets 7 s, but its crossing time is 8 s",
      "the east side crosswalk gets 11 s, but its crossing time is 12 s",
      "the west side crosswalk gets 0 s, but its crossing time is 12 s",
    ]
}

test "a movement needs min-green, unless it has no green and no share" {
  expect corner([(:vehicles(:eastbound, :through), 0, 0)])
    == ["eastbound through gets 0 s, but min-green is 5 s"]
  expect corner([(:vehicles(:eastbound, :left), 0, 5)]).is_empty()
  expect corner([(:vehicles(:eastbound, :left), 0, 4)])
    == ["eastbound left gets 4 s, but min-green is 5 s"]
}

test "a green for a movement with no share conflicts like any other" {
  expect corner([(:vehicles(:westbound, :left), 0, 5)])
    == ["eastbound through and westbound left are green together"]
}

test "the search's timings have no faults" (seed: u32) {
  var rng = random.new(seed)
  plan = samples.random_plan(edit rng, samples.wide_ranging_avenue(edit rng))
  for timing in plan.timings { expect find(Greens.of(timing)).is_empty() }
}

// The least is the one that given timings are held to, so the search can't have a stricter rule.
test "each second of the search's shortest cycle goes to a green that couldn't be shorter" (
  is_used: [[Bool; 3]; 4],
  seed: u32,
) {
  var rng = random.new(seed)
  needs = Needs {
    clearance: rng.between(1, 6),
    min_green: rng.between(1, 30),
    to_cross_avenue: rng.between(1, 30),
    to_cross_street: rng.between(1, 30),
    is_used,
  }

  lefts = [LeftTurn { seconds: 0, goes_last: rng.chance(0.5) }; 4]
  wish = Choice { offset: 0, avenue_half: 0, lefts }
  greens = Greens.of(Timing.nearest(needs, needs.tightest_cycle(), wish))
  tight = signals.filter(signal => greens.green(signal).seconds == least_seconds(greens, signal))
  for second in 0..greens.cycle {
    expect tight.any(signal => {
      green = greens.green(signal)
      Green { ..green, seconds: green.seconds + needs.clearance }.covers(second, greens.cycle)
    })
  }
}
