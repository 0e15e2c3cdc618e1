// An avenue, as the planning office describes it.
import ./compass { Heading, Turn }
import ./timing { Cycle, Duty, Needs }

// Seconds since midnight.
pub type TimeOfDay = Int where 0 <= it <= 24 * 3600

pub type Percent = Int where 0 <= it <= 100
pub type Lanes = Int where 1 <= it <= 8
pub type Speed = Int where 20 <= it <= 120  // In km/h.
pub type Meters = Int where 1 <= it <= 100_000
pub type PerHour = Int where 0 <= it <= 40_000
pub type Saturation = Int where 600 <= it <= 2400  // Vehicles per hour of green, in one lane.

// The traffic that comes up to an intersection from one side.
pub data Approach {
  lanes: Lanes,
  bay_meters: Meters,
  // By turn. They add up to 100, unless no traffic comes from this side, and then they're all 0.
  shares: [Percent; 3],
  // One for each period, if traffic enters here. It's empty if traffic comes from a block.
  arrivals: List<PerHour>,
}

pub fn Approach.share(self, turn: Turn) -> Percent { @shares[Int(turn)] }

pub data Intersection {
  name: Text,
  to_cross_avenue: Duty,
  to_cross_street: Duty,
  approaches: List<Approach>,  // By heading.
}

pub data Settings {
  speed: Speed = 50,
  lanes: Lanes = 2,
  saturation: Saturation = 1800,
  clearance: Duty = 4,
  min_green: Duty = 5,
  shortest_cycle: Cycle = 40,
  longest_cycle: Cycle = 180,
}

pub data Avenue {
  settings: Settings,
  times: List<TimeOfDay>,             // Period i runs from times[i] until times[i + 1].
  intersections: List<Intersection>,  // From west to east.
  blocks: List<Meters>,               // Block i joins intersections i and i + 1.
}

pub fn Avenue.approach(self, intersection: Size, heading: Heading) -> read Approach {
  @intersections[intersection].approaches[Int(heading)]
}

// Returns the block that leads up to an approach, or none if traffic enters there from outside.
pub fn Avenue.block_behind(self, intersection: Size, heading: Heading) -> Meters? {
  match heading {
    :eastbound => @blocks.get(intersection - 1)
    :westbound => @blocks.get(intersection)
    :northbound | :southbound => none
  }
}

// Vehicles per hour in a period. Traffic enters on the side streets and at the avenue's two ends.
pub spec fn Avenue.hourly(self, intersection: Int, heading: Heading, period: Int) -> Int {
  if heading is :eastbound and intersection > 0 { return 0 }
  if heading is :westbound and intersection < @intersections.size - 1 { return 0 }
  site = @intersections.get(intersection) else return 0
  approach = site.approaches.get(Int(heading)) else return 0
  approach.arrivals.get(period) else 0
}

pub spec fn Avenue.total_hourly(self, period: Int) -> Int {
  range_list(0, 4 * @intersections.size).sum(n => @hourly(n / 4, Heading.all[n % 4], period))
}

// What the office says arrives between two times, in 3,600ths of a vehicle.
pub spec fn Avenue.arrivals_between(self, start: Int, end: Int) -> Int {
  range_list(0, @times.size - 1).sum(period => {
    max(min(@times[period + 1], end) - max(@times[period], start), 0) * @total_hourly(period)
  })
}

// Whether these are the times and the movements that the office gave for this intersection.
pub spec fn Avenue.asks_for(self, intersection: Int, needs: Needs) -> Bool {
  site = @intersections.get(intersection) else return false
  needs.clearance == @settings.clearance
    and needs.min_green == @settings.min_green
    and needs.to_cross_avenue == site.to_cross_avenue
    and needs.to_cross_street == site.to_cross_street
    and every heading: Heading {
      site.approaches.get(Int(heading)) is some(approach)
        and every turn: Turn { needs.uses(heading, turn) == (approach.share(turn) > 0) }
    }
}

pub spec fn Avenue.asks_for_all(self, needs: [Needs]) -> Bool {
  needs.size == @intersections.size and every i in 0..needs.size { @asks_for(i, needs[i]) }
}

pub fn Avenue.needs(self, intersection: Size) -> Needs {
  claim @asks_for(intersection, result)

  site = @intersections[intersection]
  var is_used = [[false; 3]; 4]
  for heading in 0..4 {
    for turn in 0..3 {
      is_used[heading][turn] = site.approaches[heading].shares[turn] > 0
    }
  }

  Needs {
    clearance: @settings.clearance,
    min_green: @settings.min_green,
    to_cross_avenue: site.to_cross_avenue,
    to_cross_street: site.to_cross_street,
    is_used,
  }
}

pub fn Avenue.all_needs(self) -> List<Needs> {
  claim @asks_for_all(result)

  List.filled_by(@intersections.size, i => @needs(i))
}

// The search tries cycles from this one up. Given timings may have a shorter one.
pub fn Avenue.first_cycle_to_try(self) -> Int {
  var first: Int = @settings.shortest_cycle
  for i in 0..@intersections.size { first = max(first, @needs(i).tightest_cycle()) }
  first
}

// Reads a time such as 7:30 or 16:05. The day ends at 24:00.
pub fn parse_time(text: Str) -> TimeOfDay? {
  (before, after) = text.cut(':')
  digits = try after
  if before.size > 2 or digits.size != 2 { return none }
  hours = Int(try before.parse_digits(10))
  minutes = Int(try digits.parse_digits(10))
  if minutes >= 60 { return none }
  TimeOfDay.of(hours * 3600 + minutes * 60)
}

pub fn time_text(time: TimeOfDay) -> Text {
  "{(time / 3600).zero_pad(2)}:{(time / 60 % 60).zero_pad(2)}"
}
