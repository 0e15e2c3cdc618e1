// The tables that the planning office reads.
import unicode
import ./avenue { Avenue, time_text }
import ./compass { Heading, Side, Signal, Turn }
import ./greens { Greens, is_within }
import ./queues { Survey }
import ./ratios { rounded_ratio }
import ./road { Road, Way, parts_per_vehicle }
import ./run { Run }
import ./timetable { Timetable }
import ./timing { Cycle }
import ./traffic { Traffic }

const vehicle_hour = parts_per_vehicle * 3600

// Where a report's timings came from.
pub type Origin =
  | searched(plans_tried: Int, first_delay: Int)
  | given
  | scaled(from: Cycle, to: Cycle)
  | kept

pub fn whole(avenue: Avenue, road: Road, origin: Origin, shown: Run, earlier: Run?) -> Text {
  proved require shown.timetable.is_for(avenue)
  proved require if earlier is some(run) { run.timetable.is_for(avenue) }

  // The timings and their figures are from the same run, and never from the one before.
  claim before summary(_, traffic, _, _) { identical(traffic, shown.outcome) }
  claim before timings(_, timetable) { timetable == shown.timetable }
  claim before delays(_, _, traffic, _) { identical(traffic, shown.outcome) }

  var sections: List<Text> = [
    summary(road, shown.outcome, origin, earlier?.delay),
    timings(avenue, shown.timetable),
    delays(avenue, road, shown.outcome, shown.survey),
  ]
  if earlier is some(run) { sections.push(before_and_after(avenue, road, run, shown)) }
  sections.push(shown.survey.chart(avenue, road))
  sections.join("\n")
}

fn summary(road: Road, traffic: Traffic, origin: Origin, delay_before: Int?) -> Text {
  span = "{time_text(road.start())} to {time_text(road.end())}"
  title = match origin {
    :searched(plans_tried, _) => "Best of {plans_tried.with_noun("plan", "plans")} for {span}"
    :given => "Given timings for {span}"
    :scaled(from, to) => "Given timings for {span}, scaled from {from} s to {to} s"
    :kept => "Timings kept for {span}: the search found none better"
  }

  against = if delay_before is some(delay) {
    ", against {hours(delay)} before"
  } else if origin is :searched(_, first_delay) {
    ", against {hours(first_delay)} after the first round"
  } else {
    ""
  }

  on_road = vehicles(traffic.cells.sum())
  waiting = vehicles(traffic.waiting.sum())

  """
    {title}
    Delay: {hours(traffic.delay())} vehicle-hours{against}
    Vehicles: {vehicles(traffic.arrived)} arrived and {vehicles(traffic.departed)} left
    At the end: {on_road} on the road and {waiting} waiting to enter

    """
}

pub fn timings(avenue: Avenue, timetable: Timetable) -> Text {
  // No plan is printed unless it has this avenue's crossing times, clearance and minimum green.
  proved require timetable.is_for(avenue)

  var rows: List<List<Text>> = [
    ["Intersection", "Approach", "Left", "Through", "Right", "Crosswalk", "Walk"],
  ]
  rows.append(timing_rows(avenue, timetable))

  """
    TIMINGS
    All the lights share a cycle of {timetable.cycle} s. Each green is shown as its start and end in that
    cycle, then its length. It's followed by {avenue.settings.clearance} s of yellow and all-red.

    {unicode.format_table(rows, [])}
    """
}

fn timing_rows(avenue: Avenue, timetable: Timetable) -> List<List<Text>> {
  // Each intersection has a row for each heading, with its own name and its own greens.
  claim result.size == 4 * timetable.sites.size
  claim every n, row in result {
    row == timing_row(avenue.intersections[n / 4].name, timetable.sites[n / 4], Heading.all[n % 4])
  }

  List.filled_by(4 * timetable.sites.size, n => {
    timing_row(avenue.intersections[n / 4].name, timetable.sites[n / 4], Heading.all[n % 4])
  })
}

fn timing_row(name: Str, greens: Greens, heading: Heading) -> List<Text> {
  // Each green is in its own turn's column, or beside its own crosswalk's name.
  claim result.size == 7 and result[1] == heading.name
  claim every turn: Turn {
    result[2 + Int(turn)] == green_text(greens, :vehicles(heading, turn))
  }

  claim every side: Side {
    if side.traffic_beside() == heading {
      result[5] == "{side.name} side" and result[6] == green_text(greens, :walkers(side))
    }
  }

  side = Side.all.first_where(each => each.traffic_beside() == heading)
    else panic("every heading has a crosswalk on its right")
  var row: List<Text> = [if heading is :eastbound { name } else { "" }, heading.name]
  for turn in Turn.all { row.push(green_text(greens, :vehicles(heading, turn))) }
  row + ["{side.name} side", green_text(greens, :walkers(side))]
}

fn green_text(greens: Greens, signal: Signal) -> Text {
  // A dash is never green, and anything else is green from its first number until its second.
  claim if greens.green(signal).seconds == 0 {
    result == "-" and every second: Size { not greens.is_green(signal, second) }
  } else {
    green = greens.green(signal)
    any end in 1..=greens.cycle {
      result == "{green.start}-{end} ({green.seconds})" and every second: Size {
        greens.is_green(signal, second) == is_within(second % greens.cycle, green.start, end)
      }
    }
  }

  green = greens.green(signal)
  if green.seconds == 0 { return "-" }
  "{green.start}-{green.end(greens.cycle)} ({green.seconds})"
}

fn delays(avenue: Avenue, road: Road, traffic: Traffic, survey: Survey) -> Text {
  var rows: List<List<Text>> = [
    [
      "Intersection", "Approach", "Vehicles", "Delay", "Outside", "s/vehicle", "Longest queue",
      "Backed up",
    ],
  ]
  for i, way in road.ways {
    if not way.has_traffic() { continue }
    came = traffic.served[i]
      + traffic.waiting[i]
      + traffic.cells[way.trunk.first..=way.last_cell()].sum()
    delay = delay_at(traffic, i)
    rows.push([
      avenue.intersections[way.intersection].name,
      way.heading.name,
      vehicles(came),
      hours(delay),
      if way.is_entrance { hours(traffic.delay_outside[i]) } else { "-" },
      if came > 0 { tenths(delay, came) } else { "-" },
      longest_queue(survey, i),
      time_backed_up(survey, i, way),
    ])
  }

  rows.push([
    "Whole avenue",
    "",
    vehicles(traffic.arrived),
    hours(traffic.delay()),
    hours(traffic.delay_outside.sum()),
    if traffic.arrived > 0 { tenths(traffic.delay(), traffic.arrived) } else { "-" },
  ])

  """
    DELAYS BY APPROACH
    Delay is in vehicle-hours. Outside is the part of it that was spent waiting to enter.
    Backed up is how long the queue reached the previous intersection.

    {unicode.format_table(rows, [:left, :left, :right, :right, :right, :right, :right, :right])}
    """
}

fn before_and_after(avenue: Avenue, road: Road, before: Run, after: Run) -> Text {
  var rows: List<List<Text>> = [
    [
      "Intersection", "Approach", "Before", "After", "Change", "Queue before", "Queue after",
      "Backed up before", "Backed up after",
    ],
  ]
  for i, way in road.ways {
    if not way.has_traffic() { continue }
    (was, now) = (delay_at(before.outcome, i), delay_at(after.outcome, i))
    rows.push([
      avenue.intersections[way.intersection].name,
      way.heading.name,
      hours(was),
      hours(now),
      change(was, now),
      longest_queue(before.survey, i),
      longest_queue(after.survey, i),
      time_backed_up(before.survey, i, way),
      time_backed_up(after.survey, i, way),
    ])
  }

  (was, now) = (before.delay, after.delay)
  rows.push(["Whole avenue", "", hours(was), hours(now), change(was, now)])

  """
    BEFORE AND AFTER
    Delay is in vehicle-hours, and each queue is the longest.

    {unicode.format_table(rows, [:left, :left, :right, :right, :right, :right, :right, :right, :right])}
    """
}

fn delay_at(traffic: Traffic, i: Size) -> Int {
  traffic.delay_outside[i] + traffic.delay_on_road[i]
}

fn longest_queue(survey: Survey, i: Size) -> Text { "{survey.longest_meters(i).with_commas()} m" }

fn time_backed_up(survey: Survey, i: Size, way: Way) -> Text {
  if way.is_entrance { "-" } else { "{survey.seconds_backed_up(i).with_commas()} s" }
}

// Both delays are rounded first, so that a row adds up as it's printed.
fn change(before: Int, after: Int) -> Text {
  n = rounded_ratio(10 * after, vehicle_hour) - rounded_ratio(10 * before, vehicle_hour)
  sign = if n > 0 { "+" } else if n < 0 { "-" } else { "" }
  "{sign}{tenths(n.abs(), 10)}"
}

pub fn hours(delay: Int) -> Text { tenths(delay, vehicle_hour) }

fn vehicles(parts: Int) -> Text { tenths(parts, parts_per_vehicle) }

// Writes a ratio, rounded to one decimal place.
fn tenths(a: Int, b: Int) -> Text {
  n = rounded_ratio(10 * a, b)
  "{(n / 10).with_commas()}.{n % 10}"
}
