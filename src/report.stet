// The tables that the planning office reads.
import unicode
import ./avenue { Avenue, time_text }
import ./compass { Heading, Side, Signal, Turn }
import ./plan { Plan }
import ./queues { Survey }
import ./road { Road, Way, parts_per_vehicle, rounded_ratio }
import ./timing { Timing }
import ./traffic { Traffic }

pub fn summary(road: Road, traffic: Traffic, plans_tried: Int, first_delay: Int) -> Text {
  span = "{time_text(road.start())} to {time_text(road.end())}"
  on_road = vehicles(traffic.cells.sum())
  waiting = vehicles(traffic.waiting.sum())

  """
    Best of {plans_tried.with_noun("plan", "plans")} for {span}
    Delay: {hours(traffic.delay())} vehicle-hours, against {hours(first_delay)} after the first round
    Vehicles: {vehicles(traffic.arrived)} arrived and {vehicles(traffic.departed)} left
    At the end: {on_road} on the road and {waiting} waiting to enter

    """
}

pub fn timings(avenue: Avenue, plan: Plan) -> Text {
  var rows: List<List<Text>> = [
    ["Intersection", "Approach", "Left", "Through", "Right", "Crosswalk", "Walk"],
  ]
  for i, timing in plan.timings {
    for heading in Heading.all {
      side = Side.all.first_where(each => each.traffic_beside() == heading)
        else panic("every heading has a crosswalk on its right")
      var row: List<Text> = [
        if heading is :eastbound { avenue.intersections[i].name } else { "" },
        heading.name,
      ]
      for turn in Turn.all { row.push(green_text(timing, :vehicles(heading, turn))) }
      rows.push(row + ["{side.name} side", green_text(timing, :walkers(side))])
    }
  }

  """
    TIMINGS
    All the lights share a cycle of {plan.cycle} s. Each green is shown as its start and end in that
    cycle, then its length. It's followed by {avenue.settings.clearance} s of yellow and all-red.

    {unicode.format_table(rows, [])}
    """
}

fn green_text(timing: Timing, signal: Signal) -> Text {
  green = timing.green(signal)
  if green.seconds == 0 { return "-" }
  end = (green.start + green.seconds - 1) % timing.cycle + 1
  "{green.start}-{end} ({green.seconds})"
}

pub fn delays(avenue: Avenue, road: Road, traffic: Traffic, survey: Survey) -> Text {
  var rows: List<List<Text>> = [
    [
      "Intersection", "Approach", "Vehicles", "Delay", "Outside", "s/vehicle", "Longest queue",
      "Backed up",
    ],
  ]
  for i, way in road.ways {
    if not way.has_traffic() { continue }
    came = traffic.served[i]
      + traffic.waiting[i]
      + traffic.cells[way.trunk.first..=way.last_cell()].sum()
    delay = traffic.delay_outside[i] + traffic.delay_on_road[i]
    rows.push([
      avenue.intersections[way.intersection].name,
      way.heading.name,
      vehicles(came),
      hours(delay),
      if way.is_entrance { hours(traffic.delay_outside[i]) } else { "-" },
      if came > 0 { tenths(delay, came) } else { "-" },
      "{survey.longest_meters(i).with_commas()} m",
      if way.is_entrance { "-" } else { "{survey.seconds_backed_up(i).with_commas()} s" },
    ])
  }

  rows.push([
    "Whole avenue",
    "",
    vehicles(traffic.arrived),
    hours(traffic.delay()),
    hours(traffic.delay_outside.sum()),
    if traffic.arrived > 0 { tenths(traffic.delay(), traffic.arrived) } else { "-" },
  ])

  """
    DELAYS BY APPROACH
    Delay is in vehicle-hours. Outside is the part of it that was spent waiting to enter.
    Backed up is how long the queue reached the previous intersection.

    {unicode.format_table(rows, [:left, :left, :right, :right, :right, :right, :right, :right])}
    """
}

pub fn hours(delay: Int) -> Text { tenths(delay, parts_per_vehicle * 3600) }

fn vehicles(parts: Int) -> Text { tenths(parts, parts_per_vehicle) }

// Writes a ratio, rounded to one decimal place.
fn tenths(a: Int, b: Int) -> Text {
  n = rounded_ratio(10 * a, b)
  "{(n / 10).with_commas()}.{n % 10}"
}
