import random
import ./avenue { Avenue }
import ./plan { Plan }
import ./reader
import ./rows { width }
import ./samples { plain_delays }

fn lane_delays(road: Road, plans: [Plan]) -> List<Int> {
  delays(road, Schedule.of(road, plans.size, lane => plans[lane]))
}

test "each lane gets the delay of a plain run" (seed: u32) {
  set_time_limit(120s)
  var rng = random.new(seed)
  avenue = samples.quick_jam_avenue(edit rng)
  road = Road.of(avenue)
  plans = List.filled_by(3, _ => samples.random_plan(edit rng, avenue))
  expect lane_delays(road, plans) == plain_delays(road, plans)
}

test "each lane gets the delay of a plain run, as queues come and go" (seed: u32) {
  set_time_limit(120s)
  var rng = random.new(seed)
  avenue = samples.surging_avenue(edit rng)
  road = Road.of(avenue)
  plans = List.filled_by(1 + rng.below(3), _ => samples.random_plan(edit rng, avenue))
  expect lane_delays(road, plans) == plain_delays(road, plans)
}

test "every lane of a full batch gets the delay of a plain run" (seed: u32, are_similar: Bool) {
  set_time_limit(120s)
  var rng = random.new(seed)
  avenue = samples.wide_ranging_avenue(edit rng)
  road = Road.of(avenue)
  plans = if are_similar {
    samples.similar_plans(edit rng, avenue, width)
  } else {
    List.filled_by(width, _ => samples.random_plan(edit rng, avenue))
  }

  expect lane_delays(road, plans) == plain_delays(road, plans)
}

// A plan that's alone has the most skipped. Then one odd plan has to be noticed among its copies.
test "a plan's delay doesn't depend on its lane or its company" (seed: u32) {
  set_time_limit(120s)
  var rng = random.new(seed)
  avenue = samples.wide_ranging_avenue(edit rng)
  road = Road.of(avenue)
  plans = samples.similar_plans(edit rng, avenue, 1) + [samples.random_plan(edit rng, avenue)]
  expected = plain_delays(road, plans)
  expect plans.flat_map(plan => lane_delays(road, [plan])) == expected

  odd_lane = rng.below(width)
  chosen = List.filled_by(width, lane => if lane == odd_lane { 1 } else { 0 })
  expect lane_delays(road, chosen.map(i => plans[i])) == chosen.map(i => expected[i])
}

test "a jam in just one lane is noticed, whichever lane that is" {
  set_time_limit(120s)
  avenue = samples.straight_pair(150, 900, "0:05")
  road = Road.of(avenue)
  calm = samples.simple_plan(avenue, 60, [(0, 46), (15, 46)])
  jammed = samples.simple_plan(avenue, 60, [(0, 46), (15, 14)])
  expected = plain_delays(road, [calm, jammed])
  expect expected[1] > 10 * expected[0]
  for odd_lane in 0..width {
    plans = List.filled_by(width, lane => if lane == odd_lane { jammed } else { calm })
    expect lane_delays(road, plans)
      == List.filled_by(width, lane => expected[if lane == odd_lane { 1 } else { 0 }])
  }
}

// At 26 km/h a cell only just keeps up its full flow, and those of a squeezed block don't.
test "a side street may have more room than the block that it feeds" {
  avenue = reader.read_avenue("""
    speed 26
    lanes 1
    times 0:00 0:04
    intersection First
      crossing avenue 10 street 10
      eastbound none
      westbound
      northbound right 100 arrivals 300
      southbound none
    block {each(30..70)}
    intersection Second
      crossing avenue 10 street 10
      eastbound bay 20
      westbound none
      northbound none
      southbound none
    """)
  road = Road.of(avenue)
  plans = [samples.simple_plan(avenue, 60, [(0, 20), (30, 40)])]
  expect lane_delays(road, plans) == plain_delays(road, plans)
}

// At 36 km/h a cell is 10 m long. The short crossings allow cycles that are shorter than a bay.
fn pair_with(side_street: Str, link: Str) -> Avenue {
  reader.read_avenue("""
    speed 36
    lanes 1
    clearance 1
    min-green 2
    times 0:00 0:04 0:10
    intersection First
      crossing avenue 2 street 2
      eastbound arrivals 500 200
      westbound
      northbound {side_street}
      southbound none
    block 500
    intersection Second
      crossing avenue 2 street 2
      eastbound {link}
      westbound none
      northbound none
      southbound none
    """)
}

fn expect_plain_delay(avenue: Avenue, cycle: Int, avenue_half: Int) {
  road = Road.of(avenue)
  plans = [samples.simple_plan(avenue, cycle, avenue.intersections.map(_ => (0, avenue_half)))]
  expect lane_delays(road, plans) == plain_delays(road, plans)
}

test "a side street may get more than its trunk passes, though each bay could take its share" {
  side_street = "left 5 right 40 bay 300 arrivals {each(1800, 1801, 2400)} 0"
  expect_plain_delay(pair_with(side_street, "left 10"), 60, 10)
}

test "a turn bay may be just short enough to be counted, or just too long" {
  link = "left 10 right 20 bay {10 * each(29..35)}"
  expect_plain_delay(pair_with("none", link), each(14, 60), 10)
}

test "a side street's bays may take many cycles to cross, and fill before a lull" {
  side_street = "left {each(20, 35, 50)} bay {each(100, 200, 400)} arrivals 1700 {each(0, 100)}"
  expect_plain_delay(pair_with(side_street, "right 10"), each(10, 14), 3)
}

test "more than a u16 may leave the avenue in one second" {
  var text = "speed 45\nlanes 8\nsaturation 2400\ntimes 0:00 0:02\n"
  for i in 0..4 {
    if i > 0 { text += "block 100\n" }
    text += """
      intersection Number {i}
        crossing avenue 10 street 10
        eastbound {if i == 0 { "none" } else { "" }}
        westbound {if i == 3 { "none" } else { "" }}
        northbound lanes 8 right 10 arrivals 40000
        southbound lanes 8 right 10 arrivals 40000

      """
  }

  expect_plain_delay(reader.read_avenue(text), 60, 20)
}
