// Runs the avenue under 32 plans at once, one in each SIMD lane, and returns only their delays.
//
// It makes the same moves as traffic.stet. But adding up what stood still in each cell would double
// the work, so the delay is worked out as the time that all the traffic spent here, less the
// seconds in which it moved. That only needs a count at each fork and at the exits.
import ./avenue { PerHour }
import ./compass { Turn }
import ./entrances { Entrance }
import ./lights { Phase, Span, bit_of }
import ./links { Group, Link }
import ./plan { Plan }
import ./road { Road, way_index }
import ./rows { Row, width }
import ./tape { Departures, Gate }
import ./turns { Turns }

type Batch {
  phase: Phase,
  now: Size,  // How many seconds have been run.
  departures: Departures,
  tape: List<Row>,
  exits: List<Gate>,
  entrances: List<Entrance>,
  busy_entrances: List<Size>,      // Those that aren't counted in this span.
  links: List<Link>,               // Each comes before the one that it feeds.
  groups: List<Group>,             // Each comes after the one that's ahead of it.
  turns: List<Turns>,              // One for each link.
  busy_turns: List<(Size, Size)>,  // The link and side of each that isn't counted in this span.
}

pub fn delays(road: Road, plans: [Plan]) -> List<Int> {
  var batch = Batch.new(road, plans)
  for end in batch.stage_ends(road) {
    for edit entrance in batch.entrances { entrance.note_arrivals(road, batch.now) }
    batch.run(road, road.period_at(batch.now).arrivals, end)
  }

  for edit entrance in batch.entrances {
    if entrance.is_counted { entrance.stop_counting(road, batch.phase, batch.now) }
  }

  for edit turns in batch.turns { turns.stop_counting(batch.phase, batch.now) }

  var arrived = 0, seconds_since_arrival = 0
  for period in road.periods {
    seconds = period.end - period.start
    each_second = period.arrivals.sum()
    seconds_since_arrival += arrived * seconds + each_second * (seconds * (seconds + 1) / 2)
    arrived += each_second * seconds
  }

  List.filled_by(plans.size, lane => {
    seconds_since_arrival - batch.departures.seconds_gone[lane] - batch.seconds_moving(road, lane)
  })
}

fn Batch.new(road: Road, plans: [Plan]) -> Batch {
  require 1 <= plans.size <= width

  (layout, rows) = tape.lay_out(road)
  var batch = Batch {
    phase: Phase.start(plans),
    now: 0,
    departures: Departures.new(),
    tape: rows,
    exits: layout.exits,
    entrances: [],
    busy_entrances: [],
    links: [],
    groups: [],
    turns: [],
    busy_turns: [],
  }

  for i, way in road.ways {
    if way.is_entrance and way.has_traffic() {
      batch.entrances.push(Entrance.new(road, i, plans, layout))
    }
  }

  last = road.ways.size / 4 - 1
  for i in 1..=last {
    for index in [way_index(i, :eastbound), way_index(last - i, :westbound)] {
      batch.turns.push(Turns.new(road.ways[index], plans, batch.phase, layout))
      batch.links.push(Link.new(road, index, plans, layout, edit batch.groups))
    }
  }

  batch
}

fn Batch.seconds_moving(self, road: Road, lane: Size) -> Int {
  @entrances.sum(entrance => entrance.seconds_moving(road, lane))
    + @links.sum(link => link.seconds_moving(road, @tape, lane))
    - @turns.sum(turns => turns.cells_to_go(lane))
}

// A stage ends when a period does, and when the next one's traffic first reaches a stop line.
fn Batch.stage_ends(self, road: Road) -> List<Size> {
  lags = Set.of(@entrances.map(entrance => entrance.seconds_to_cross()))
  var ends = List<Size>()
  for period in road.periods {
    ends.push(period.end - road.start())
    for lag in lags {
      ends.push(min(period.start + lag, road.end()) - road.start())
    }
  }

  ends.sort()
  ends.dedup()
  ends
}

simd fn Batch.run(edit self, road: Road, arrivals: [PerHour], end: Size) {
  while @now < end {
    planned: Span = min(end - @now, @phase.longest_span)
    @begin_span(road, planned)
    span = @run_span(arrivals, planned)
    if span < planned {
      for edit entrance in @entrances { entrance.cut_span(span) }
    }

    for i, edit link in @links {
      @turns[i].end_span(link, edit @tape, span)
      link.end_span(edit @tape, span, edit @groups)
    }

    @departures.count(edit @tape, @exits, span)
    @phase.advance(span)
    @now += span
  }
}

inline fn Batch.begin_span(edit self, road: Road, span: Span) {
  @busy_entrances.clear()
  for i, edit entrance in @entrances {
    entrance.begin_span(road, edit @tape, @phase, @now, span)
    if not entrance.is_counted { @busy_entrances.push(i) }
  }

  for edit link in @links { link.begin_span(@phase) }
  @busy_turns.clear()
  for i, edit turns in @turns {
    turns.begin_span(@phase, @now)
    for side in 0..2 {
      if not turns.is_counted(side) { @busy_turns.push((i, side)) }
    }
  }
}

// Returns how many seconds it ran. It stops early if a counted street is about to be held up.
inline fn Batch.run_span(edit self, arrivals: [PerHour], span: Span) -> Span {
  for second in 0..span {
    bit = bit_of(second)
    for i in @busy_entrances { @entrances[i].advance(edit @tape, second, bit, arrivals) }
    for group in reverse @groups { group.hold_back(edit @tape, second) }
    var has_room = true
    for edit link in @links {
      if not link.advance(edit @tape, second, bit, edit @groups) { has_room = false }
    }

    for (i, side) in @busy_turns {
      @turns[i].advance(side, edit @links[i], edit @tape, second, bit)
    }

    if not has_room { return second + 1 }
  }

  span
}
