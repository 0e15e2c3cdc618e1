import random
import ./samples

pub const sample = """
  # Two intersections
  speed 40
  cycle 60 120
  times 7:00 07:30 09:00

  intersection Mill Street  # The west end
    crossing avenue 20 street 12
    eastbound left 10 right 5 arrivals 900 1200
    westbound lanes 3 bay 60 left 7
    northbound left 40 right 60 arrivals 100 0
    southbound none
  block 180
  intersection Oak
    crossing avenue 18 street 9
    eastbound
    westbound arrivals 500 600
    northbound none
    southbound lanes 2 arrivals 50 60
  """

fn mistake_after(before: Str, after: Str) -> Text {
  expect sample.contains(before)
  _ = read_avenue(sample.replace(before, after)) catch e { return "{e.line}: {e.message}" }
  "accepted"
}

test "every part of a description is read" {
  result = read_avenue(sample)
  expect result.settings == Settings { speed: 40, shortest_cycle: 60, longest_cycle: 120 }
  expect result.times == [25_200, 27_000, 32_400] and result.blocks == [180]
  expect result.intersections.size == 2
  expect result.intersections[0] == Intersection {
    name: "Mill Street",
    to_cross_avenue: 20,
    to_cross_street: 12,
    approaches: [
      Approach { lanes: 2, bay_meters: 40, shares: [10, 85, 5], arrivals: [900, 1200] },
      Approach { lanes: 3, bay_meters: 60, shares: [7, 93, 0], arrivals: [] },
      Approach { lanes: 1, bay_meters: 40, shares: [40, 0, 60], arrivals: [100, 0] },
      Approach { lanes: 1, bay_meters: 40, shares: [0, 0, 0], arrivals: [0, 0] },
    ],
  }

  expect result.needs(0).tightest_cycle() == (5 + 4 + 12 + 4) + (5 + 4 + 20 + 4)
  expect result.first_cycle_to_try() == 60
}

test "each number is read into its own intersection and approach" (seed: u32) {
  var rng = random.new(seed)
  written = samples.wide_ranging_avenue(edit rng)
  expect read_avenue(samples.description(written)) == written
}

test "an intersection's line counts the comments and blank lines before it" {
  expect intersection_line(sample, 0) == 6 and intersection_line(sample, 1) == 13
}

test "a file from Windows reads the same" {
  expect read_avenue("\u{feff}" + sample.replace("\n", "\r\n")) == read_avenue(sample)
}

test "an empty file is refused" { expect read_avenue("") fails Mistake { line: 1, .. } }

test mistake_after {
  "speed 40", "speed 4"                => "2: `speed` has to be a whole number from 20 to 120"
  "speed 40", "speed 40 50"            => "2: `speed` takes just one number"
  "speed 40", "pace 40"                => "2: `pace` isn't a setting"
  "speed 40", "cycle 1 2"              => "3: `cycle` is given twice"
  "speed 40", "speed 120"              => "accepted"
  "cycle 60 120", "cycle 60"           => "3: write `cycle SHORTEST LONGEST`"
  "60 120", "60 59"                    => "3: the longest cycle has to be a whole number from 60 to 600"
  "times", "# times"                   => "6: `times` has to come before the intersections"
  " 07:30 09:00", ""                   => "4: `times` needs at least a start and an end"
  "07:30", "7:00"                      => "4: 7:00 isn't later than the time before it"
  "07:30", "7:60"                      => "4: `7:60` isn't a time from 0:00 to 24:00"
  "09:00", "24:01"                     => "4: `24:01` isn't a time from 0:00 to 24:00"
  "09:00", "24:00"                     => "accepted"
  " Oak", ""                           => "13: the intersection needs a name"
  "block 180", ""                      => "6: this intersection has no `block` line"
  "block 180", "block 29"              => "12: `block` has to be a whole number from 30 to 100000"
  "block 180", "speed 30"              => "12: `speed` isn't part of an intersection"
  "50 60", "50 60\nblock 90"           => "19: no intersection ends this block"
  "southbound none", ""                => "6: this intersection has no `southbound` line"
  "southbound none", "northbound none" => "11: `northbound` is given twice"
  " street 9", ""                      => "14: write `crossing avenue SECONDS street SECONDS`"
  "street 9", "street 0"               => "14: a crossing time has to be a whole number from 1 to 600"
  "left 40", "left 41"                 => "10: more than 100 percent of the traffic turns"
  "left 40", "right 1"                 => "10: `right` is given twice"
  "left 7", "left"                     => "9: `left` has to be a whole number from 0 to 100"
  "left 7", "up 7"                     => "9: expected left, right, lanes, bay or arrivals, but found `up`"
  "bay 60", "bay 181"                  => "9: `bay` has to be a whole number from 1 to 180"
  "speed 40", "speed 50\nlanes 8"      => "9: the lanes times the speed can't be over 360"
  "lanes 3 bay 60 left 7", "none"      => "9: a block leads here, so it can't be `none`"
  "left 7", "arrivals 1 2"             => "9: this traffic comes from the previous intersection, so it has no `arrivals`"
  "500 600", "500"                     => "16: traffic enters here, so end the line with `arrivals` and 2 numbers, one for each period"
  "500 600", "500 -1"                  => "16: an hourly rate has to be a whole number from 0 to 40000"
}
