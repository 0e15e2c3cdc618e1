import random
import ./samples

fn busy_corner() -> Needs {
  Needs {
    clearance: 4,
    min_green: 5,
    to_cross_avenue: 20,
    to_cross_street: 10,
    is_used: [[true; 3]; 4],
  }
}

fn choice(offset: Int, avenue_half: Int, left: Int, goes_last: Bool) -> Choice {
  Choice { offset, avenue_half, lefts: [LeftTurn { seconds: left, goes_last }; 4] }
}

test "the shortest cycle has every minimum and every clearance" {
  expect busy_corner().tightest_cycle() == (5 + 4 + 10 + 4) + (5 + 4 + 20 + 4)
  no_lefts = Needs { ..busy_corner(), is_used: [[false, true, true]; 4] }
  expect no_lefts.tightest_cycle() == (10 + 4 + 5 + 4) + (20 + 4 + 5 + 4)
  no_turns = Needs { ..busy_corner(), is_used: [[false, true, false]; 4] }
  expect no_turns.tightest_cycle() == 10 + 4 + 20 + 4
}

test "a left turn goes first, and a right turn waits for the crosswalk and runs on with a left" {
  timing = Timing.nearest(busy_corner(), 100, choice(0, 55, 8, false))
  expect timing.green(:vehicles(:westbound, :left)) == Green { start: 0, seconds: 8 }
  expect timing.green(:vehicles(:eastbound, :through)) == Green { start: 12, seconds: 39 }
  expect timing.green(:walkers(:south)) == Green { start: 12, seconds: 10 }
  expect timing.green(:vehicles(:eastbound, :right)) == Green { start: 26, seconds: 37 }
  expect timing.green(:vehicles(:northbound, :left)) == Green { start: 55, seconds: 8 }
  expect timing.green(:walkers(:east)) == Green { start: 67, seconds: 20 }
  expect timing.green(:vehicles(:northbound, :right)) == Green { start: 91, seconds: 17 }
}

test "a right turn whose two chances don't join up takes the longer" {
  timing = Timing.nearest(busy_corner(), 100, choice(0, 55, 8, true))
  expect timing.green(:walkers(:south)) == Green { start: 0, seconds: 10 }
  expect timing.green(:vehicles(:eastbound, :right)) == Green { start: 14, seconds: 25 }
  expect timing.green(:vehicles(:northbound, :right)) == timing.green(:vehicles(:westbound, :left))
  expect timing.green(:walkers(:east)) == Green { start: 55, seconds: 29 }
}

test "a left turn may go last, and a green may run into the next cycle" {
  timing = Timing.nearest(busy_corner(), 100, choice(-10, 55, 8, true))
  expect timing.green(:vehicles(:eastbound, :through)) == Green { start: 90, seconds: 39 }
  expect timing.green(:vehicles(:westbound, :left)) == Green { start: 33, seconds: 8 }
  expect [89, 90, 128, 129].map(second => timing.is_green(:vehicles(:eastbound, :through), second))
    == [false, true, true, false]
}

test "a wish that would squeeze a crosswalk is cut back" {
  timing = Timing.nearest(busy_corner(), 100, choice(0, 95, 90, false))
  expect timing.choice.avenue_half == 67
  expect timing.choice.lefts.map(left => left.seconds) == [49, 49, 5, 5]
}

test "a turn that nobody makes gives its time to the others" {
  needs = Needs { ..busy_corner(), is_used: [[false, true, false]; 4] }
  timing = Timing.nearest(needs, 100, choice(0, 55, 8, false))
  expect timing.green(:vehicles(:westbound, :left)).seconds == 0
  expect timing.green(:vehicles(:eastbound, :through)) == Green { start: 0, seconds: 51 }
  expect timing.green(:walkers(:south)) == Green { start: 0, seconds: 51 }
}

test "a spare slot may be kept for a right turn, and is if nothing else fits" {
  is_used = [[true, true, false], [false, true, false], [false, false, true], [false; 3]]
  needs = Needs { ..busy_corner(), is_used }
  right: Signal = :vehicles(:northbound, :right)
  kept = Timing.nearest(needs, 100, choice(0, 55, 8, true))
  expect kept.green(:vehicles(:westbound, :left)).seconds == 0
  expect kept.green(:vehicles(:eastbound, :through)) == Green { start: 0, seconds: 39 }

  closed = Timing.nearest(needs, 100, choice(0, 55, 0, true))
  expect closed.green(:vehicles(:eastbound, :through)) == Green { start: 0, seconds: 51 }
  expect closed.green(right) == Green { start: 79, seconds: 17 }

  expect needs.tightest_cycle() == (5 + 4 + 10 + 4) + (20 + 4)
  tight = Timing.nearest(needs, 47, choice(0, 55, 0, true))
  expect tight.green(right) == Green { start: 14, seconds: 5 }
  expect tight.green(:vehicles(:eastbound, :left)) == tight.green(right)
}

test "a safe choice is left as it is" (wish: Choice, is_used: [[Bool; 3]; 4], spare: u8) {
  needs = Needs { ..busy_corner(), is_used }
  timing = Timing.nearest(needs, needs.tightest_cycle() + spare, wish)
  expect Timing.nearest(needs, timing.cycle, timing.choice) == timing
}

test "any right turn can go with either of the other road's lefts, whatever else has a share" (
  is_used: [[Bool; 3]; 4],
  heading: Heading,
  seed: u32,
) {
  other = heading.after(each(Turn.left, :right))
  var needs = Needs { ..busy_corner(), is_used }, rng = random.new(seed)
  needs.is_used[Int(heading)][Int(Turn.right)] = true
  needs.is_used[Int(other)][Int(Turn.left)] = true
  timings = List.filled_by(100, _ => {
    Timing.nearest(needs, 120, samples.random_wish(edit rng, 120, longest_left: 30))
  })

  expect timings.any(timing => {
    left = timing.green(:vehicles(other, :left))
    timing.is_green(:vehicles(heading, :right), left.start)
      and timing.is_green(:vehicles(heading, :right), left.start + left.seconds - 1)
  })
}
