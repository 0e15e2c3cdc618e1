// Runs the avenue under 32 plans at once, one in each SIMD lane, and returns only their delays.
//
// It makes the same moves as traffic.stet. But adding up what stood still in each cell would double
// the work, so the delay is worked out as the time that all the traffic spent here, less the
// seconds in which it moved. That only needs a count at each fork and at the exits.
import parallel
import ./avenue { PerHour }
import ./compass { Turn }
import ./entrances { Entrance }
import ./lights { Phase, Span, bit_of }
import ./links { Group, Link, TurnBay }
import ./plan { Plan }
import ./road { Road, way_index }
import ./rows { Row, TotalRow, width }
import ./tape { Departures, Gate }

// Returns each plan's delay, using all the cores.
pub fn delays(road: Road, plans: [Plan]) -> List<Int> {
  batches = parallel.filled_by(plans.size.ceil_div(width), i => {
    run_batch(road, plans[i * width..].first_items(width))
  })

  List.filled_by(plans.size, i => batches[i / width][i % width])
}

type Batch {
  phase: Phase,
  departures: Departures,
  tape: List<Row>,
  exits: List<Gate>,
  entrances: List<Entrance>,
  links: List<Link>,    // Each comes before the one that it feeds.
  groups: List<Group>,  // Each comes after the one that's ahead of it.
  turn_bays: List<TurnBay>,
}

fn run_batch(road: Road, plans: [Plan]) -> TotalRow {
  var batch = Batch.new(road, plans), arrived = 0, seconds_since_arrival = 0
  for period in road.periods {
    seconds = period.end - period.start
    batch.run(period.arrivals, seconds)
    each_second = period.arrivals.sum()
    seconds_since_arrival += arrived * seconds + each_second * (seconds * (seconds + 1) / 2)
    arrived += each_second * seconds
  }

  var result = [0; width]
  for lane in 0..plans.size {
    result[lane] =
      seconds_since_arrival - batch.departures.seconds_gone[lane] - batch.seconds_moving(road, lane)
  }

  result
}

fn Batch.new(road: Road, plans: [Plan]) -> Batch {
  require 1 <= plans.size <= width

  (layout, rows) = tape.lay_out(road)
  var batch = Batch {
    phase: Phase.start(plans),
    departures: Departures.new(),
    tape: rows,
    exits: layout.exits,
    entrances: [],
    links: [],
    groups: [],
    turn_bays: [],
  }

  for i, way in road.ways {
    if way.is_entrance and way.has_traffic() {
      batch.entrances.push(Entrance.new(road, i, plans, layout))
    }
  }

  last = road.ways.size / 4 - 1
  for i in 1..=last {
    for index in [way_index(i, :eastbound), way_index(last - i, :westbound)] {
      way = road.ways[index]
      for turn in [Turn.left, :right] {
        if not way.bays[Int(turn)].is_used { continue }
        batch.turn_bays.push(TurnBay.new(way, turn, batch.links.size, plans, layout))
      }

      batch.links.push(Link.new(road, index, plans, layout, edit batch.groups))
    }
  }

  batch
}

fn Batch.seconds_moving(self, road: Road, lane: Size) -> Int {
  @entrances.sum(entrance => entrance.seconds_moving(road, lane))
    + @links.sum(link => link.seconds_moving(road, @tape, lane))
    - @turn_bays.sum(turn => turn.bay.cells_to_go(lane))
}

simd fn Batch.run(edit self, arrivals: [PerHour], seconds: Int) {
  longest = @phase.longest_span()
  var remaining = seconds
  while remaining > 0 {
    span: Span = min(remaining, longest)
    for edit entrance in @entrances { entrance.begin_span(@phase) }
    for edit link in @links { link.begin_span(@phase) }
    for edit turn in @turn_bays { turn.begin_span(@phase) }

    for second in 0..span {
      bit = bit_of(second)
      for edit entrance in @entrances { entrance.advance(edit @tape, second, bit, arrivals) }
      for group in reverse @groups { group.hold_back(edit @tape, second) }
      for edit link in @links { link.advance(edit @tape, second, bit, edit @groups) }
      for edit turn in @turn_bays { turn.advance(edit @links, edit @tape, second, bit) }
    }

    for edit link in @links { link.end_span(edit @tape, span, edit @groups) }
    @departures.count(edit @tape, @exits, span)
    @phase.advance(span)
    remaining -= span
  }
}
