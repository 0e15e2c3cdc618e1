// Avenues for the tests of several modules.
import random
import ./avenue { Avenue }
import ./compass { Heading }
import ./plan { Plan }
import ./reader
import ./timing { Choice, LeftTurn }

// Two intersections, with traffic only on the avenue and no turns. At 36 km/h a cell is 10 m long.
pub fn straight_pair(block: Int, hourly: Int, until: Str) -> Avenue {
  reader.read_avenue("""
    speed 36
    lanes 1
    times 0:00 {until}
    intersection First
      crossing avenue 10 street 10
      eastbound arrivals {hourly}
      westbound
      northbound none
      southbound none
    block {block}
    intersection Second
      crossing avenue 10 street 10
      eastbound
      westbound none
      northbound none
      southbound none
    """)
}

// A few minutes on a short avenue. It favors extremes, so that many of its blocks jam.
pub fn random_avenue(edit rng: random.Rng) -> Avenue {
  speed = pick(edit rng, [20, 45, 50, 120])
  count = 1 + rng.below(3)
  var text = "speed {speed}\nsaturation {pick(edit rng, [600, 1800, 2400])}\n"
  text += "clearance {pick(edit rng, [1, 4])}\ncycle 10 {pick(edit rng, [70, 600])}\n"
  text += "times 8:00 8:02 8:03\n"
  for i in 0..count {
    if i > 0 { text += "block {pick(edit rng, [30, 48, 116, 140])}\n" }
    text += "intersection Number {i}\n"
    text += "crossing avenue {1 + rng.below(15)} street {1 + rng.below(10)}\n"
    for heading in Heading.all {
      is_entrance = match heading {
        :eastbound => i == 0
        :westbound => i == count - 1
        :northbound | :southbound => true
      }

      text += "{heading.name} {random_approach(edit rng, speed, is_entrance)}\n"
    }
  }

  reader.read_avenue(text)
}

fn random_approach(edit rng: random.Rng, speed: Int, is_entrance: Bool) -> Text {
  if is_entrance and rng.below(6) == 0 { return "none" }
  left = pick(edit rng, [0, 1, 10, 33, 100])
  right = pick(edit rng, [0, (100 - left) / 5, 100 - left])
  lanes = pick(edit rng, [1, 2, min(360 / speed, 8)])
  options = "left {left} right {right} lanes {lanes} bay {1 + rng.below(30)}"
  if not is_entrance { return options }
  rates = [0, 1, 300, 1700, 40_000]
  "{options} arrivals {pick(edit rng, rates)} {pick(edit rng, rates)}"
}

// A quarter of an hour of ordinary traffic with surges and lulls, so that queues come and go.
pub fn random_peak(edit rng: random.Rng) -> Avenue {
  count = 2 + rng.below(2)
  var text = "speed {pick(edit rng, [26, 36, 50, 70])}\nlanes {1 + rng.below(3)}\n"
  text += "clearance 1\nmin-green 2\ncycle 10 {pick(edit rng, [30, 50, 90, 300])}\n"
  text += "times 8:00 8:02 8:03 8:07 8:09 8:14 8:15\n"
  for i in 0..count {
    if i > 0 { text += "block {pick(edit rng, [70, 90, 150, 260])}\n" }
    text += "intersection Number {i}\ncrossing avenue 2 street 2\n"
    for heading in Heading.all {
      text += "{heading.name} left {pick(edit rng, [0, 3, 8, 30])} right {rng.below(25)}"
      text += " bay {pick(edit rng, [10, 30, 40, 55, 70])}"
      if heading is :eastbound and i > 0 or heading is :westbound and i < count - 1 {
        text += "\n"
        continue
      }

      most =
        pick(edit rng, if heading.is_on_avenue() { [600, 1500, 3000] } else { [90, 400, 1800] })
      rates = List.filled_by(6, _ => "{pick(edit rng, [0, most / 7, most / 3, most])}")
      text += " arrivals {rates.join(" ")}\n"
    }
  }

  reader.read_avenue(text)
}

pub fn random_plan(edit rng: random.Rng, avenue: Avenue) -> Plan {
  cycle = rng.between(avenue.shortest_cycle(), avenue.settings.longest_cycle)
  var wishes = List<Choice>()
  for _ in avenue.intersections {
    var lefts = [LeftTurn { seconds: 0, goes_last: false }; 4]
    for edit left in lefts {
      left = LeftTurn { seconds: rng.below(20), goes_last: rng.chance(0.5) }
    }

    wishes.push(Choice { offset: rng.below(cycle), avenue_half: rng.below(cycle), lefts })
  }

  Plan.nearest(avenue.all_needs(), cycle, wishes)
}

// A plan for an avenue without left turns, from each intersection's offset and avenue half.
pub fn simple_plan(avenue: Avenue, cycle: Int, timings: [(Int, Int)]) -> Plan {
  lefts = [LeftTurn { seconds: 0, goes_last: false }; 4]
  wishes = timings.map(((offset, avenue_half)) => Choice { offset, avenue_half, lefts })
  Plan.nearest(avenue.all_needs(), cycle, wishes)
}

fn pick(edit rng: random.Rng, choices: [Int]) -> Int { choices[rng.below(choices.size)] }
