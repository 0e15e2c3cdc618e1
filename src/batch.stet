// Runs the avenue under 32 plans at once, one in each SIMD lane, and returns only their delays.
//
// It makes the same moves as traffic.stet. But adding up what stood still in each cell would double
// the work, so the delay is worked out as the time that all the traffic spent here, less the
// seconds in which it moved. That only needs a count at each fork and at the exits.
//
// Time goes in spans of up to 16 seconds. As each begins, the batch decides which parts of the road
// have to be worked on cell by cell, which are only those where room may run short in some lane.
import ./bays { Bay, Tick, rows_in_bay }
import ./entrances { Entrance, EntranceCells }
import ./lights { Phase, Schedule, Span, bit_of, max_span }
import ./links { Group, Link }
import ./road { Road }
import ./rows { Row, zeros }
import ./tape { Departures, Gate }
import ./turns { History, TurnCells, Turns }

type Batch {
  departures: Departures,
  phase: Phase,
  now: Size,        // How many seconds have been run.
  rows: List<Row>,  // The forks and the bays.
  tape: List<Row>,
  exits: List<Gate>,
  entrances: List<Entrance>,
  history: History,

  // These are by link.
  links: List<Link>,
  ways: List<Size>,
  through_bays: List<Bay>,
  turns: List<Turns>,

  // What has to be worked on in each second of this span, besides the links.
  busy_entrances: List<EntranceCells>,
  groups: List<Group>,  // Each comes after the one that's ahead of it.
  full_links: List<Size>,
  busy_turns: List<TurnCells>,
}
  claim @phase.is_at(@now)

pub fn delays(road: Road, schedule: Schedule) -> List<Int> {
  var batch = Batch.new(road, schedule)
  for end in batch.stage_ends(road) {
    for edit entrance in batch.entrances { entrance.note_arrivals(road, batch.now) }
    batch.run(road, end)
  }

  batch.stop_counting(road)
  var arrived = 0, seconds_since_arrival = 0
  for period in road.periods {
    seconds = period.end - period.start
    each_second = period.arrivals.sum()
    seconds_since_arrival += arrived * seconds + each_second * (seconds * (seconds + 1) / 2)
    arrived += each_second * seconds
  }

  List.filled_by(schedule.lanes, lane => {
    // Only the winner is run again, so this is what would notice a number that wrapped in a loser.
    if batch.remaining(lane) + batch.departures.amount[lane] != arrived {
      panic("vehicles appeared or vanished in a SIMD lane")
    }

    seconds_since_arrival - batch.departures.seconds_gone[lane] - batch.seconds_moving(road, lane)
  })
}

fn Batch.new(road: Road, schedule: Schedule) -> Batch {
  (layout, tape_rows) = tape.lay_out(road)
  var rows = List<Row>(), entrances = List<Entrance>(), ways = List<Size>()

  // A list that grew would leave its smaller copies behind, in the heap of every core.
  rows.reserve(road.ways.sum(way => 3 + 3 * rows_in_bay(way.bays[0].cells.size())))
  entrances.reserve(road.ways.count(way => way.is_entrance))
  for i, way in road.ways {
    if not way.is_entrance {
      ways.push(i)
    } else if way.has_traffic() {
      entrances.push(Entrance.new(road, i, schedule, layout, edit rows))
    }
  }

  var links = List<Link>(), through_bays = List<Bay>(), groups = List<Group>()
  through_bays.reserve(ways.size)
  for i in ways {
    way = road.ways[i]
    fork = u32(rows.size)
    rows.push(zeros)
    through = Bay.new(way, :through, way.trunk.shape.passes, schedule, layout, edit rows)
    links.push(Link.new(way, layout.entry(i), fork, through, edit groups))
    through_bays.push(through)
  }

  var turns = List<Turns>()
  turns.reserve(ways.size)
  for link, i in ways {
    turns.push(Turns.new(road.ways[i], u32(link), links[link].fork, schedule, layout, edit rows))
  }

  phase = Phase.start(schedule, longest_span(road))
  Batch {
    departures: Departures.new(),
    phase,
    now: 0,
    rows,
    tape: tape_rows,
    exits: layout.exits,
    entrances,
    history: History.new(turns, phase),
    links,
    ways,
    through_bays,
    turns,
    busy_entrances: [],
    groups,
    full_links: [],
    busy_turns: [],
  }
}

fn longest_span(road: Road) -> Span {
  // A span's full flow fits in a u16.
  claim result > 0 and every way in road.ways { result * way.trunk.shape.passes <= u16.max_value() }

  most_passing = road.ways.map(way => way.trunk.shape.passes).max() else panic("there are ways")
  min(u16.max_value() / most_passing, max_span)
}

// A stage ends when a period does, and when the next one's traffic first reaches a stop line.
fn Batch.stage_ends(self, road: Road) -> List<Size> {
  lags = Set.of(@entrances.map(entrance => entrance.seconds_to_cross()))
  var ends = List<Size>()
  for period in road.periods {
    ends.push(period.end - road.start())
    for lag in lags {
      ends.push(min(period.start + lag, road.end()) - road.start())
    }
  }

  ends.sort()
  ends.dedup()
  ends
}

simd fn Batch.run(edit self, road: Road, end: Size) {
  while @now < end {
    planned: Span = min(end - @now, @phase.longest_span)
    @begin_span(road, planned)
    span = @run_span(planned)
    for edit entrance in @entrances { entrance.end_span(@rows, span, planned) }
    for edit turns in @turns { turns.end_span(@rows, @history, edit @tape, span) }
    for edit link in @links { link.end_span(edit @tape, span, edit @groups) }
    @departures.count(edit @tape, @exits, span)
    @phase.advance(span)
    @now += span
  }
}

inline fn Batch.begin_span(edit self, road: Road, span: Span) {
  @busy_entrances.clear()
  for edit entrance in @entrances {
    entrance.begin_span(road, edit @rows, edit @tape, @phase, @now, span)
    if not entrance.mode.is_counted { @busy_entrances.push(entrance.cells) }
  }

  @full_links.clear()
  for i, link in @links {
    if link.is_all_worked_on() { @full_links.push(i) }
  }

  for bay in @through_bays { bay.begin_span(edit @rows, @phase) }
  @busy_turns.clear()
  for edit turns in @turns {
    turns.begin_span(edit @rows, @history, @phase, @now, edit @busy_turns)
  }
}

// Returns how many seconds it ran. It stops early if a counted street is about to be held up.
inline fn Batch.run_span(edit self, span: Span) -> Span {
  claim result <= span

  for second in 0..span {
    // Each step reads cells that a later one changes, so they have to stay in this order.
    tick = Tick { second, bit: bit_of(second) }
    for entrance in @busy_entrances { entrance.advance(edit @rows, edit @tape, tick) }
    for group in reverse @groups { group.hold_back(edit @tape, second) }
    edit forked = @history.add_second()
    for i, link in @links { forked[i] = link.advance(edit @rows, edit @tape, tick) }
    for i, edit link in @links {
      if link.follow_queue(@tape, second, edit @groups) { @full_links.push(i) }
    }

    for turn in @busy_turns { turn.advance(forked, edit @rows, edit @tape, tick) }
    var has_room = true
    for i in @full_links {
      if not @links[i].update_gate(edit @tape, second) { has_room = false }
    }

    if not has_room { return second + 1 }
  }

  span
}

// The delay depends on how far the traffic that's left has got, so this brings all the cells up to
// date.
fn Batch.stop_counting(edit self, road: Road) {
  for edit entrance in @entrances {
    if entrance.mode.is_counted { entrance.stop_counting(road, edit @rows, @phase, @now) }
  }

  for edit turns in @turns { turns.stop_counting(edit @rows, @history, @phase, @now) }
}

// All of this lane's traffic that hasn't left.
fn Batch.remaining(self, lane: Size) -> Int {
  @entrances.sum(entrance => entrance.remaining(@rows, lane))
    + @links.sum(link => link.remaining(@tape, lane))
    + @through_bays.sum(bay => bay.remaining(@rows, lane))
    + @turns.sum(turns => turns.remaining(@rows, lane))
}

// Traffic has spent one second moving for each cell that it has entered.
fn Batch.seconds_moving(self, road: Road, lane: Size) -> Int {
  var total = @entrances.sum(entrance => entrance.seconds_moving(road, @rows, lane))
  for i, turns in @turns {
    total += turns.total_forked(@history, lane) * road.ways[@ways[i]].length()
    total -= turns.cells_to_go(@rows, lane) + @through_bays[i].cells_to_go(@rows, lane)
    total += @links[i].seconds_moving(@tape, lane)
  }

  total
}
