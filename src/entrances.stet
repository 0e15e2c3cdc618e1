// An approach where traffic enters from outside, under 32 plans. Its trunk is one cell.
//
// A quiet side street is counted, as bays.stet describes. What reaches its stop lines is then known
// from the arrivals alone, so it runs a whole span at once, ahead of the avenue.
import ./bays { Bay, Tick, advance_bay, rows_in_bay, serve, with_length }
import ./lights { Phase, Schedule, Second, Span, bit_of, if_green }
import ./mode { Mode }
import ./road { Road, Shape }
import ./rows {
  Lane, Row, WideRow, any_over, lower, minus, plus, room, same, wide_plus, width, zeros,
}
import ./shares { Shares }
import ./tape { Gate, Layout }

// An entrance's rows are these, and then those of its three bays.
const near_row = 0  // As much of what's waiting as could enter in this span.
const trunk_row = 1
const fork_row = 2  // The sum of its three parts.
const first_bay_row = 3

pub type Entrance {
  // What's waiting, apart from the near row. A day at the highest arrival rate fits in a u32.
  waiting: WideRow,
  bays: [Bay; 3],
  queues_before: [Row; 3],  // As the span began, in case it's cut short.
  pub readonly cells: EntranceCells,
  way: Size,
  pub readonly mode: Mode,
  arriving: u16,
  most_arriving: u16,
  reaching: [u16; 3],  // What reaches each stop line in a second, if nothing holds it up.
}

// What's read in every second in which an entrance isn't counted.
pub type EntranceCells {
  at: u32,
  bay_length: u32,
  gates: [Gate; 3],
  wide: Shape,
  narrow: Shape,
  shares: Shares,
  arriving: u16,  // Any more than can enter in a second goes straight to `waiting`.
}

pub fn Entrance.new(
  road: Road,
  index: Size,
  schedule: Schedule,
  layout: Layout,
  edit rows: List<Row>,
) -> Entrance {
  way = road.ways[index]
  most_arriving = road.periods.map(period => period.arrivals[index]).max() else 0
  at = u32(rows.size)
  rows.grow_by(first_bay_row, zeros)
  left = Bay.new(way, :left, most_arriving, schedule, layout, edit rows)
  through = Bay.new(way, :through, most_arriving, schedule, layout, edit rows)
  right = Bay.new(way, :right, most_arriving, schedule, layout, edit rows)
  bays = [left, through, right]

  // A trunk's last group overhangs its gate, and mustn't see a queue in what's yet to enter.
  feeds_freely = way.bays.all(bay => {
    bay.leads_to.map(next => road.ways[next].trunk.shape.keeps_full_flow()) else true
  })

  can_be_counted = not way.heading.is_on_avenue()
    and feeds_freely
    and most_arriving <= way.trunk.shape.passes
    and bays.all(bay => bay.can_be_counted())
  Entrance {
    waiting: [0; width],
    bays,
    queues_before: [zeros; 3],
    cells: EntranceCells {
      at,
      bay_length: through.length,
      gates: [left.gate, through.gate, right.gate],
      wide: through.shape,
      narrow: left.shape,
      shares: Shares.of(way),
      arriving: 0,
    },
    way: index,
    mode: Mode.new(can_be_counted),
    arriving: 0,
    most_arriving: u16(most_arriving),
    reaching: [0; 3],
  }
}

inline fn Entrance.row(self, offset: Size) -> Int { Int(@cells.at) + offset }

// How long traffic takes from its arrival until it can cross the stop line.
pub fn Entrance.seconds_to_cross(self) -> Size { 1 + @bays[0].seconds_to_cross() }

// This has to be called as each period starts, and again as its traffic reaches the stop lines.
pub fn Entrance.note_arrivals(edit self, road: Road, now: Size) {
  @arriving = u16(road.arrivals_at(@way, now))
  @cells.arriving = min(@arriving, @cells.wide.passes)
  amounts = road.ways[@way].split(road.arrivals_at(@way, now - @seconds_to_cross()))
  @reaching = [u16(amounts[0]), u16(amounts[1]), u16(amounts[2])]
}

// Decides whether the street is counted in this span, and if so, runs all of it.
pub inline fn Entrance.begin_span(
  edit self,
  road: Road,
  edit rows: [Row],
  edit tape: [Row],
  phase: Phase,
  now: Size,
  span: Span,
) {
  for turn in 0..3 { @bays[turn].begin_span(edit rows, phase) }
  has_room = if @mode.is_counted {
    @count_has_room(rows, tape)
  } else {
    @cells_have_room(rows, tape)
  }

  match @mode.decide(has_room, @seconds_to_cross(), phase, now) {
    :start_counting => @start_counting(road, rows, now)
    :stop_counting => @stop_counting(road, edit rows, phase, now)
    :carry_on => {}
  }

  if @mode.is_counted {
    @queues_before = [@bays[0].queue, @bays[1].queue, @bays[2].queue]
    gates = @cells.gates
    @count(rows, span, (turn, second, leaving) => gates[turn].admit(edit tape, second, leaving))
  } else {
    @bring_near(edit rows, span)
  }
}

inline fn Entrance.bring_near(edit self, edit rows: [Row], span: Span) {
  // Nothing is lost, and there's room in a u16 for the span's arrivals too.
  claim if span * @cells.wide.passes <= u16.max_value() {
    every k: Lane {
      brought = rows[@row(near_row)][k]
      brought + @waiting[k] == (old @waiting)[k]
        and brought + span * @cells.arriving <= u16.max_value()
    }
  }

  most = u32(span * (@cells.wide.passes - @cells.arriving))
  var near = zeros
  for k in 0..width {
    taken = min(@waiting[k], most)
    @waiting[k] = @waiting[k] -% taken
    near[k] = u16.wrap(taken)
  }

  rows[@row(near_row)] = near
}

// The span may have been cut short of what was planned.
pub inline fn Entrance.end_span(edit self, rows: [Row], span: Span, planned: Span) {
  if not @mode.is_counted {
    turned_away = u32(span * (@arriving - @cells.arriving))
    @waiting = wide_plus(@waiting, rows[@row(near_row)])
    for k in 0..width { @waiting[k] = @waiting[k] +% turned_away }
  } else if span < planned {
    @count(rows, span, (_, _, _) => {})
  }
}

inline fn Entrance.count(edit self, rows: [Row], span: Span, leave: fn(Int, Second, Row)) {
  var queues = copy @queues_before, bit = bit_of(0)
  greens = [@bays[0].greens(rows), @bays[1].greens(rows), @bays[2].greens(rows)]
  reaching = [same(@reaching[0]), same(@reaching[1]), same(@reaching[2])]
  passes = [same(@cells.narrow.passes), same(@cells.wide.passes), same(@cells.narrow.passes)]
  for second in 0..span {
    for turn in 0..3 {
      leave(turn, second, serve(edit queues[turn], reaching[turn], passes[turn], greens[turn], bit))
    }

    bit = plus(bit, bit)
  }

  for turn in 0..3 { @bays[turn].queue = queues[turn] }
}

// Each link looks out for a gate that's short of room later in the span, and cuts it short.
inline fn Entrance.count_has_room(self, rows: [Row], tape: [Row]) -> Bool {
  for turn in 0..3 {
    bay = @bays[turn]
    ready = lower(plus(bay.queue, same(@reaching[turn])), same(bay.shape.passes))
    leaving = if_green(ready, bay.greens(rows), bit_of(0))
    if any_over(leaving, tape[bay.gate.room()]) or not bay.queue_has_room() { return false }
  }

  true
}

// Whether all that arrives in the next span is sure to get into its bay at full speed. It also asks
// for room beyond the stop lines, since otherwise counting would soon have to stop again.
inline fn Entrance.cells_have_room(self, rows: [Row], tape: [Row]) -> Bool {
  if not @mode.can_be_counted or any_over(rows[@row(trunk_row)], same(@most_arriving)) {
    return false
  }

  for bay in @bays {
    if any_over(same(bay.shape.passes), tape[bay.gate.room()]) or not bay.cells_have_room(rows) {
      return false
    }
  }

  @waiting == [0; width]
}

simd fn Entrance.start_counting(edit self, road: Road, rows: [Row], now: Size) {
  index = @way
  for turn, edit bay in @bays {
    bay.start_counting(rows, ago => joining(road, index, turn, now - ago))
  }

  @mode.start_counting(now)
}

pub simd fn Entrance.stop_counting(
  edit self,
  road: Road,
  edit rows: [Row],
  phase: Phase,
  now: Size,
) {
  // Looking up the arrivals takes longer than running the cells, and they seldom change.
  steady_for = road.start() + now - 1 - road.period_at(max(now - 2, 0)).start
  for turn, bay in @bays {
    latest = joining(road, @way, turn, now - 1)
    first_try = phase.longest_cycle + bay.seconds_to_cross()
    bay.catch_up(edit rows, phase, @mode.seconds_counted(now), first_try, ago => {
      if ago <= steady_for { latest } else { joining(road, @way, turn, now - ago) }
    })
  }

  rows[@row(trunk_row)] = same(u16(road.arrivals_at(@way, now - 1)))
  rows[@row(fork_row)] = same(u16(road.arrivals_at(@way, now - 2)))
  @mode.stop_counting(now)
}

// What joins a turn's part of the fork in one second of the run, if nothing holds it up.
inline fn joining(road: Road, way: Size, turn: Size, second: Int) -> Row {
  same(u16(road.ways[way].split(road.arrivals_at(way, second - 1))[turn]))
}

pub inline fn EntranceCells.advance(self, edit rows: [Row], edit tape: [Row], tick: Tick) {
  with_length(@bay_length, length => {
    size = rows_in_bay(length)
    edit own = rows[@at..Int(@at) + first_bay_row + 3 * size]
    ready = plus(own[near_row], same(@arriving))
    entering = lower(ready, room(@wide, own[trunk_row]))
    own[near_row] = minus(ready, entering)
    forking = lower(own[trunk_row], room(@wide, own[fork_row]))
    own[trunk_row] = plus(minus(own[trunk_row], forking), entering)

    sorted = @shares.split(forking)
    var fork = forking
    for turn in 0..3 {
      at = first_bay_row + turn * size
      shape = if turn == 1 { @wide } else { @narrow }
      stuck = advance_bay(
        edit own[at..at + size],
        shape,
        turn != 1,
        sorted[turn],
        @gates[turn],
        edit tape,
        tick,
      )
      fork = plus(fork, stuck)
    }

    own[fork_row] = fork
  })
}

// Traffic has spent one second moving for each cell that it has entered.
pub fn Entrance.seconds_moving(self, road: Road, rows: [Row], lane: Size) -> Int {
  arrived = road.periods.sum(period => period.arrivals[@way] * (period.end - period.start))
  in_trunk = rows[@row(trunk_row)][lane]
  forked = arrived - @waiting[lane] - in_trunk
  forked * road.ways[@way].length() + in_trunk - @bays.sum(bay => bay.cells_to_go(rows, lane))
}

// What's waiting to enter in this lane, or is in its cells.
pub fn Entrance.remaining(self, rows: [Row], lane: Size) -> Int {
  Int(@waiting[lane]) + rows[@row(trunk_row)][lane] + @bays.sum(bay => bay.remaining(rows, lane))
}
