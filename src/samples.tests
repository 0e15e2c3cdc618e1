// Avenues, timings and plans for the tests of several modules.
import random
import ./avenue { Approach, Avenue, Intersection, Settings, time_text }
import ./compass { Heading }
import ./guess { Loads, Wave }
import ./plan { Plan }
import ./reader
import ./road { Road }
import ./timetable { Timetable }
import ./timing { Choice, Cycle, LeftTurn, max_cycle, no_slot }
import ./traffic

pub const mill_and_oak = """
  lanes 1
  cycle 60 120
  times 07:00 07:06 07:12

  intersection Mill Street
    crossing avenue 12 street 8
    eastbound   left 10 right 10 arrivals 500 750
    westbound   left 10
    northbound  left 20 right 20 arrivals 120 180
    southbound  arrivals 90 120
  block 90
  intersection Oak
    crossing avenue 12 street 8
    eastbound   right 10
    westbound   left 10 arrivals 400 500
    northbound  left 50 right 50 arrivals 100 150
    southbound  none

  """

// Safe timings for that avenue, which the search would never make.
pub const typed_timings = """
  Read from the controllers on 4 January.

  TIMINGS
  All the lights share a cycle of 100 s.
  Intersection Approach Left Through Right Crosswalk Walk
  Mill Street eastbound 0-8 12-50 12-50 south side 84-96
    westbound 0-8 12-50 - north side 84-96
    northbound 54-66 54-66 54-66 east side 84-96
    southbound - 70-80 (10) - west side 84-96
  Oak eastbound - 70-20 82-20 south side 70-78
    westbound 24-30 70-30 24-30 north side 70-20
    northbound 50-66 - 50-66 east side 34-46
    southbound - - - west side 34-46

  """

// Timings that cut a walk short at Mill Street, and three clearances at Oak.
pub const unsafe_timings = """
  Read from the controllers on 4 January.

  TIMINGS
  All the lights share a cycle of 100 s.
  Intersection Approach Left Through Right Crosswalk Walk
  Mill Street eastbound 0-8 12-50 12-50 south side 84-96
    westbound 0-8 12-50 - north side 84-96
    northbound 54-66 54-66 54-66 east side 84-95
    southbound - 70-80 (10) - west side 84-96
  Oak eastbound - 2-52 14-52 south side 2-10
    westbound 56-62 2-62 - north side 2-62
    northbound 82-99 - 82-98 east side 66-78
    southbound - - - west side 66-78

  """

// Timings with enough seconds to spare that they're still safe on a cycle of 80 s.
pub const roomy_timings = """
  TIMINGS
  All the lights share a cycle of 200 s.
  Intersection Approach Left Through Right Crosswalk Walk
  Mill Street eastbound 199-15 27-90 27-90 south side 158-187
    westbound 199-15 27-90 - north side 158-187
    northbound 102-122 102-122 102-122 east side 158-187
    southbound - 133-147 - west side 158-187
  Oak eastbound - 130-1 165-1 south side 130-153
    westbound 13-33 130-33 - north side 151-150
    northbound 88-118 - 88-118 east side 45-77
    southbound - - - west side 45-77

  """

// An avenue that has just one best plan, so any good search finds the same.
pub const elm = """
  lanes 1
  cycle 50 50
  times 07:00 07:06 07:12

  intersection Elm
    crossing avenue 12 street 8
    eastbound   arrivals 600 850
    westbound   arrivals 400 500
    northbound  arrivals 240 360
    southbound  arrivals 180 240

  """

// Its one block backs up within a few minutes.
pub const jammed = """
  speed 36
  lanes 1
  cycle 60 60
  times 8:00 8:02 8:04
  intersection Mill
    crossing avenue 10 street 10
    eastbound right 10 arrivals 1800 900
    westbound
    northbound none
    southbound left 100 arrivals 120 120
  block 60
  intersection Oak
    crossing avenue 40 street 10
    eastbound
    westbound none
    northbound arrivals 300 300
    southbound none
  """

// It only carries its traffic if the northbound right turn goes with the westbound left.
pub const t_junction = """
  times 7:00 8:00
  intersection A
  crossing avenue 18 street 10
  eastbound arrivals 900
  westbound left 50 arrivals 1200
  northbound right 100 arrivals 600
  southbound none

  """

// At Ferry, the northbound right turn can only go with a left turn if a spare slot is kept.
pub const quay_and_ferry = """
  times 07:00 07:10 07:20

  intersection Quay
    crossing avenue 12 street 8
    eastbound   left 10 right 10 arrivals 700 900
    westbound   right 5
    northbound  arrivals 120 150
    southbound  none
  block 150
  intersection Ferry
    crossing avenue 18 street 10
    eastbound   left 40
    westbound   arrivals 700 900
    northbound  right 100 arrivals 450 550
    southbound  none

  """

// A slow road with none of the usual settings, and a short bay that overflows.
pub const slow_quay = """
  speed 20
  lanes 1
  saturation 1900
  clearance 3
  min-green 7
  times 16:00 16:30 17:10

  intersection Quay
    crossing avenue 12 street 8
    eastbound   arrivals 900 300
    westbound
    northbound  lanes 2 arrivals 400 200
    southbound  none
  block 80
  intersection Ferry
    crossing avenue 12 street 8
    eastbound   left 25 bay 15
    westbound   arrivals 500 300
    northbound  none
    southbound  none

  """

pub const slow_quay_timings = """
  TIMINGS
  All the lights share a cycle of 70 s.
  Intersection  Approach    Left   Through  Right  Crosswalk   Walk
  Quay          eastbound   -      0-48     -      south side  0-48
                westbound   -      0-48     -      north side  0-48
                northbound  -      51-67    -      east side   51-67
                southbound  -      -        -      west side   51-67
  Ferry         eastbound   14-21  14-66    -      south side  14-66
                westbound   -      24-66    -      north side  24-66
                northbound  -      -        -      east side   69-11
                southbound  -      -        -      west side   69-11

  """

// Two intersections, with traffic only on the avenue and no turns. At 36 km/h a cell is 10 m long.
pub fn straight_pair(block: Int, hourly: Int, until: Str) -> Avenue {
  reader.read_avenue("""
    speed 36
    lanes 1
    times 0:00 {until}
    intersection First
      crossing avenue 10 street 10
      eastbound arrivals {hourly}
      westbound
      northbound none
      southbound none
    block {block}
    intersection Second
      crossing avenue 10 street 10
      eastbound
      westbound none
      northbound none
      southbound none
    """)
}

// Three minutes on a short avenue that favors extremes, so that many of its blocks jam. It's the
// cheapest of the three random avenues to run, so choose it unless a test needs one of the others.
pub fn quick_jam_avenue(edit rng: random.Rng) -> Avenue {
  speed = pick(edit rng, [20, 45, 50, 120])
  count = 1 + rng.below(3)
  var text = "speed {speed}\nsaturation {pick(edit rng, [600, 1800, 2400])}\n"
  text += "clearance {pick(edit rng, [1, 4])}\ncycle 10 {pick(edit rng, [70, 600])}\n"
  text += "times 8:00 8:02 8:03\n"
  for i in 0..count {
    if i > 0 { text += "block {pick(edit rng, [30, 48, 116, 140])}\n" }
    text += "intersection Number {i}\n"
    text += "crossing avenue {1 + rng.below(15)} street {1 + rng.below(10)}\n"
    for heading in Heading.all {
      is_entrance = match heading {
        :eastbound => i == 0
        :westbound => i == count - 1
        :northbound | :southbound => true
      }

      text += "{heading.name} {quick_jam_approach(edit rng, speed, is_entrance)}\n"
    }
  }

  reader.read_avenue(text)
}

fn quick_jam_approach(edit rng: random.Rng, speed: Int, is_entrance: Bool) -> Text {
  if is_entrance and rng.below(6) == 0 { return "none" }
  left = pick(edit rng, [0, 1, 10, 33, 100])
  right = pick(edit rng, [0, (100 - left) / 5, 100 - left])
  lanes = pick(edit rng, [1, 2, min(360 / speed, 8)])
  options = "left {left} right {right} lanes {lanes} bay {1 + rng.below(30)}"
  if not is_entrance { return options }
  rates = [0, 1, 300, 1700, 40_000]
  "{options} arrivals {pick(edit rng, rates)} {pick(edit rng, rates)}"
}

// A quarter of an hour of ordinary traffic with surges and lulls. Choose it when queues have to
// form and then clear again.
pub fn surging_avenue(edit rng: random.Rng) -> Avenue {
  count = 2 + rng.below(2)
  var text = "speed {pick(edit rng, [26, 36, 50, 70])}\nlanes {1 + rng.below(3)}\n"
  text += "clearance 1\nmin-green 2\ncycle 10 {pick(edit rng, [30, 50, 90, 300])}\n"
  text += "times 8:00 8:02 8:03 8:07 8:09 8:14 8:15\n"
  for i in 0..count {
    if i > 0 { text += "block {pick(edit rng, [70, 90, 150, 260])}\n" }
    text += "intersection Number {i}\ncrossing avenue 2 street 2\n"
    for heading in Heading.all {
      text += "{heading.name} left {pick(edit rng, [0, 3, 8, 30])} right {rng.below(25)}"
      text += " bay {pick(edit rng, [10, 30, 40, 55, 70])}"
      if heading is :eastbound and i > 0 or heading is :westbound and i < count - 1 {
        text += "\n"
        continue
      }

      most =
        pick(edit rng, if heading.is_on_avenue() { [600, 1500, 3000] } else { [90, 400, 1800] })
      rates = List.filled_by(6, _ => "{pick(edit rng, [0, most / 7, most / 3, most])}")
      text += " arrivals {rates.join(" ")}\n"
    }
  }

  reader.read_avenue(text)
}

// Up to a quarter of an hour on an avenue whose numbers come from wide ranges, and aren't round.
// Choose it to find the edges of the rounding and of each limit.
pub fn wide_ranging_avenue(edit rng: random.Rng) -> Avenue {
  settings = Settings {
    speed: mostly_low(edit rng, 20, 120),
    saturation: rng.between(600, 2400),
    clearance: mostly_low(edit rng, 1, 7),
    min_green: mostly_low(edit rng, 1, 12),
    shortest_cycle: 1,
  }

  var result = Avenue { settings, times: [60 * rng.below(1400)], intersections: [], blocks: [] }
  for i in 0..rng.between(1, 5) { result.times.push(result.times[i] + 60 * rng.between(1, 3)) }
  for _ in 0..rng.below(4) { result.blocks.push(mostly_low(edit rng, 30, 600)) }
  for i in 0..=result.blocks.size {
    result.intersections.push(Intersection {
      name: "Number {i}",
      to_cross_avenue: mostly_low(edit rng, 1, 30),
      to_cross_street: mostly_low(edit rng, 1, 20),
      approaches: Heading.all.map(heading => wide_ranging_approach(edit rng, result, i, heading)),
    })
  }

  result.settings.longest_cycle = mostly_low(edit rng, result.first_cycle_to_try(), max_cycle)
  result
}

fn wide_ranging_approach(
  edit rng: random.Rng,
  so_far: Avenue,
  i: Size,
  heading: Heading,
) -> Approach {
  block = so_far.block_behind(i, heading)
  periods = if block is none { so_far.times.size - 1 } else { 0 }
  if block is none and rng.below(8) == 0 {
    return Approach { lanes: 1, bay_meters: 40, shares: [0; 3], arrivals: List.filled(periods, 0) }
  }

  left = wide_ranging_share(edit rng, 100)
  right = wide_ranging_share(edit rng, 100 - left)
  lanes = mostly_low(edit rng, 1, min(360 / so_far.settings.speed, 8))
  percent_full = mostly_low(edit rng, 1, if heading.is_on_avenue() { 200 } else { 100 })
  most = lanes * so_far.settings.saturation * percent_full / 100
  Approach {
    lanes,
    bay_meters: rng.between(1, min(block else 300, pick(edit rng, [60, 120, 300]))),
    shares: [left, 100 - left - right, right],
    arrivals: List.filled_by(periods, _ => mostly_low(edit rng, 0, most)),
  }
}

fn wide_ranging_share(edit rng: random.Rng, most: Int) -> Int {
  if rng.below(5) == 0 { 0 } else { mostly_low(edit rng, 0, most) }
}

// One in twelve is the highest, since that's where a narrow integer would overflow.
fn mostly_low(edit rng: random.Rng, low: Int, high: Int) -> Int {
  if rng.below(12) == 0 { high } else { rng.between(low, rng.between(low, high)) }
}

// Writes an avenue as the planning office would.
pub fn description(avenue: Avenue) -> Text {
  settings = avenue.settings
  var text = """
    speed {settings.speed}
    lanes {settings.lanes}
    saturation {settings.saturation}
    clearance {settings.clearance}
    min-green {settings.min_green}
    cycle {settings.shortest_cycle} {settings.longest_cycle}
    times {avenue.times.map(time_text).join(" ")}

    """
  for i, site in avenue.intersections {
    if i > 0 { text += "block {avenue.blocks[i - 1]}\n" }
    text += "intersection {site.name}\n"
    text += "crossing avenue {site.to_cross_avenue} street {site.to_cross_street}\n"
    for heading in Heading.all {
      text += "{heading.name} {approach_text(avenue.approach(i, heading))}\n"
    }
  }

  text
}

fn approach_text(approach: Approach) -> Text {
  if approach.shares == [0; 3] { return "none" }
  turns = "left {approach.shares[0]} right {approach.shares[2]}"
  options = "{turns} lanes {approach.lanes} bay {approach.bay_meters}"
  if approach.arrivals.is_empty() { return options }
  "{options} arrivals {approach.arrivals.map(rate => "{rate}").join(" ")}"
}

// Plans that suit the traffic and differ a little, as in a search. A batch of them skips far more
// than one of random plans does, since that has a jam in some lane nearly everywhere.
pub fn similar_plans(edit rng: random.Rng, avenue: Avenue, count: Size) -> List<Plan> {
  road = Road.of(avenue)
  loads = Loads.of(avenue, road)
  shortest = rng.between(avenue.first_cycle_to_try(), avenue.settings.longest_cycle)
  wave = Wave.all[rng.below(Wave.all.size)]
  List.filled_by(count, _ => {
    cycle = min(shortest + rng.below(8), avenue.settings.longest_cycle)
    var wishes = guess.first_guess(avenue, road, loads, cycle, wave).pack().wishes()
    for edit wish in wishes {
      wish.offset += rng.between(-6, 6)
      wish.avenue_half += rng.between(-3, 3)
      wish.lefts[rng.below(4)].goes_last = true
    }

    Plan.nearest(avenue.all_needs(), cycle, wishes)
  })
}

pub fn random_plan(edit rng: random.Rng, avenue: Avenue) -> Plan {
  cycle = rng.between(avenue.first_cycle_to_try(), avenue.settings.longest_cycle)
  wishes = avenue.intersections.map(_ => random_wish(edit rng, cycle, longest_left: 19))
  Plan.nearest(avenue.all_needs(), cycle, wishes)
}

// A left turn's seconds are often 0 or less, so that spare slots are both kept and closed.
pub fn random_wish(edit rng: random.Rng, cycle: Cycle, longest_left: Int) -> Choice {
  var lefts = [no_slot; 4]
  for edit left in lefts {
    left = LeftTurn { seconds: rng.between(-10, longest_left), goes_last: rng.chance(0.5) }
  }

  Choice { offset: rng.below(cycle), avenue_half: rng.below(cycle), lefts }
}

// A plan for an avenue without left turns, from each intersection's offset and avenue half.
pub fn simple_plan(avenue: Avenue, cycle: Int, timings: [(Int, Int)]) -> Plan {
  lefts = [no_slot; 4]
  wishes = timings.map(((offset, avenue_half)) => Choice { offset, avenue_half, lefts })
  Plan.nearest(avenue.all_needs(), cycle, wishes)
}

// The delay that the SIMD lanes have to match.
pub fn plain_delay(road: Road, plan: Plan) -> Int {
  traffic.run(road, Timetable.of(plan), (_, _) => {}).delay()
}

pub fn plain_delays(road: Road, plans: [Plan]) -> List<Int> {
  plans.map(plan => plain_delay(road, plan))
}

fn pick(edit rng: random.Rng, choices: [Int]) -> Int { choices[rng.below(choices.size)] }
