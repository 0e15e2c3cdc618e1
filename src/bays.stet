// One turn's traffic on an approach, from the fork to the stop line, under 32 plans.
//
// While a bay takes in all that comes to it, the rest of the avenue only sees what crosses its stop
// line. That's the same as if traffic drove up at full speed and waited in one heap, because
// whatever is held back has a second's full flow in every cell ahead of it. So a bay with plenty of
// room is only *counted*: its queue is one row, and its cells are left as they were. They catch up
// before the bay could turn anything away. counting.stet has the proofs.
import ./compass { Turn }
import ./counting { in_bay, is_roomy }
import ./flow { only_if, space }
import ./lane { BayLane, is_in_bounds, lane_of, stays_in_bounds }
import ./lights { Light, Phase, Schedule, Second, Span, bit_of, if_green, max_span }
import ./road { Shape, Way }
import ./rows { Lane, Row, any_over, lower, minus, plus, room, room_within, same, zeros }
import ./tape { Gate, Layout }

// A bay's rows are in a list that the whole batch shares, so that each second reads it in order.
// The first has its greens, the next is its part of the fork, and the rest are its own cells.
pub type Bay {
  pub queue: Row,  // While it's counted, what has had time to cross the stop line but hasn't.
  light: Light,
  pub readonly at: u32,
  pub readonly length: u32,
  pub readonly gate: Gate,
  pub readonly shape: Shape,
  limits: Limits?,  // It's none if the bay can never be counted.
}

// A bay turns nothing away if its first n cells hold at most n times `each_cell`, for every n. And
// once that's so, it stays so for as long as it's true of the whole bay.
type Limits {
  joining: u16,    // The most that can join in a second.
  each_cell: u16,  // The most that a cell can hold and still have room for that.
  contents: u16,   // The most that the bay can hold, and still take a whole span of that.
  queue: u16,      // The same, leaving room for what's still driving up.
}

fn Limits.of(shape: Shape, length: Int, joining: Int) -> Limits? {
  // This is what the proofs in counting.stet ask for, in each second of a span.
  claim if result is some(limits) {
    shape.keeps_full_flow()
      and limits.joining == joining
      and joining <= min(limits.each_cell, space(shape, limits.each_cell))
      and limits.contents + max_span * joining <= min(length * limits.each_cell, u16.max_value())
      and limits.queue + length * joining <= limits.contents
  }

  if not shape.keeps_full_flow() or joining > shape.passes { return none }
  each_cell = shape.holds - (joining << 16).ceil_div(shape.wave)
  contents = min(length * each_cell, u16.max_value()) - max_span * joining
  queue = try u16.of(contents - length * joining)
  Limits { joining: u16(joining), each_cell: u16(each_cell), contents: u16(contents), queue }
}

// No more than `most_forking` ever enters the approach's fork in a second.
pub fn Bay.new(
  way: Way,
  turn: Turn,
  most_forking: Size,
  schedule: Schedule,
  layout: Layout,
  edit rows: List<Row>,
) -> Bay {
  stretch = way.bays[Int(turn)].cells
  at = u32(rows.size)
  rows.grow_by(rows_in_bay(stretch.size()), zeros)
  Bay {
    queue: zeros,
    light: schedule.light(way, turn),
    at,
    length: u32(stretch.size()),
    gate: layout.gate_after(way, turn),
    shape: stretch.shape,
    limits: Limits.of(stretch.shape, stretch.size(), way.split(most_forking)[Int(turn)]),
  }
}

pub inline fn rows_in_bay(length: Int) -> Int { length + 2 }

// How many seconds it takes to get from the fork to the far side of the stop line.
pub inline fn Bay.seconds_to_cross(self) -> Size { Int(@length) + 1 }

pub inline fn Bay.greens(self, rows: [Row]) -> Row { rows[@at] }

// Its part of the fork, and then its own cells.
inline fn Bay.cells(self, rows: [Row]) -> [Row] {
  rows[Int(@at) + 1..Int(@at) + rows_in_bay(@length)]
}

pub inline fn Bay.begin_span(self, edit rows: [Row], phase: Phase) {
  rows[@at] = @light.greens(phase)
}

// A loop is only unrolled if its length is known, so the usual lengths each get a copy of `run`.
pub inline fn with_length(length: u32, run: fn(Size)) {
  match length {
    3 => run(3)
    4 => run(4)
    else => run(length)
  }
}

// One second of a span, and the bit that stands for it in a row of greens.
pub data Tick { second: Second, bit: Row }

// Moves a bay's traffic on by a second, as more joins the fork. Returns what couldn't leave the
// fork.
pub inline fn advance_bay(
  edit own: [Row],
  shape: Shape,
  is_narrower: Bool,
  joining: Row,
  gate: Gate,
  edit tape: [Row],
  tick: Tick,
) -> Row {
  // Nothing crosses on red, and no more than the gate has room for.
  claim every k: Lane {
    crossed = tape[gate.slot(tick.second)][k] -% (old tape)[gate.slot(tick.second)][k]
    crossed <= only_if((old own)[0][k] & tick.bit[k] != 0, (old tape)[gate.room()][k])
  }

  allowed = if_green(lower(same(shape.passes), tape[gate.room()]), own[0], tick.bit)
  (stuck, leaving) = advance_cells(edit own[1..], shape, is_narrower, joining, allowed)
  gate.admit(edit tape, tick.second, leaving)
  stuck
}

pub spec fn bay_lane(cells: [Row], shape: Shape, joining: Row, allowed: Row, k: Lane) -> BayLane {
  BayLane { shape, cells: lane_of(cells, k), joining: joining[k], allowed: allowed[k] }
}

// Returns what couldn't leave the fork, and what crossed the stop line. If the bay is as wide as
// the trunk, its part of the fork is just one more cell of the stretch.
inline fn advance_cells(
  edit cells: [Row],
  shape: Shape,
  is_narrower: Bool,
  joining: Row,
  allowed: Row,
) -> (Row, Row) {
  require cells.size >= 2

  // A lane that's in bounds moves exactly as in the plain run, so nothing wraps, and it stays in
  // bounds.
  claim every k: Lane {
    bay = bay_lane(old cells, shape, joining, allowed, k)
    if bay.can_advance(is_narrower) {
      bay.becomes(lane_of(cells, k))
        and result.0[k] == bay.cells[0] - bay.leaving(0)
        and result.1[k] == bay.crossing()
    }
  }

  claim every k: Lane {
    if bay_lane(old cells, shape, joining, allowed, k).can_advance(is_narrower) {
      is_in_bounds(shape, lane_of(cells, k), is_narrower)
    }
  } by {
    stays_in_bounds(bay_lane(old cells, shape, joining, allowed, k), lane_of(cells, k), is_narrower)
  }

  var here = cells[1]
  var coming =
    lower(cells[0], if is_narrower { room(shape, here) } else { room_within(shape, here) })
  stuck = minus(cells[0], coming)
  cells[0] = plus(stuck, joining)
  for i in 2..cells.size {
    invariant here == (old cells)[i - 1]
    invariant every k: Lane {
      bay = bay_lane(old cells, shape, joining, allowed, k)
      if bay.can_advance(is_narrower) { coming[k] == bay.leaving(i - 2) }
    }

    invariant every k: Lane {
      bay = bay_lane(old cells, shape, joining, allowed, k)
      if bay.can_advance(is_narrower) {
        every n in 0..i - 1 {
          cells[n][k] == bay.cells[n] + bay.leaving(n - 1) - bay.leaving(n)
        }
      }
    }

    next = cells[i]
    going = lower(here, room_within(shape, next))
    cells[i - 1] = plus(minus(here, going), coming)
    (coming, here) = (going, next)
  }

  leaving = lower(here, allowed)
  cells[cells.size - 1] = plus(minus(here, leaving), coming)
  (stuck, leaving)
}

// How many more cells this lane's traffic has to enter before it reaches the stop line.
pub fn Bay.cells_to_go(self, rows: [Row], lane: Size) -> Int {
  var total = 0
  for i, row in @cells(rows) { total += Int(row[lane]) * (@length - i) }
  total
}

// What's in this lane's cells, with its part of the fork.
pub fn Bay.remaining(self, rows: [Row], lane: Size) -> Int {
  @cells(rows).sum(row => Int(row[lane]))
}

pub fn Bay.can_be_counted(self) -> Bool { @limits is not none }

// Whether the cells are sure to take in all that comes in the next span, in every lane.
pub inline fn Bay.cells_have_room(self, rows: [Row]) -> Bool {
  claim if result {
    @limits is some(most) and every k: Lane {
      own = lane_of(@cells(rows), k)
      is_roomy(own, most.joining, most.each_cell) and in_bay(own, @length) <= most.contents
    }
  }

  limits = @limits else return false
  cells = @cells(rows)
  if any_over(cells[0], same(limits.joining)) { return false }
  var held = zeros
  for n in 1..cells.size {
    invariant every k: Lane {
      held[k] == in_bay(lane_of(cells, k), n - 1)
        and held[k] <= min((n - 1) * limits.each_cell, limits.contents)
    }

    invariant every k: Lane {
      every done in 0..n { in_bay(lane_of(cells, k), done) <= done * limits.each_cell }
    }

    // What's left of the limit is tested, since the sum might not fit in a u16.
    limit = u16(min(n * limits.each_cell, limits.contents))
    if any_over(cells[n], minus(same(limit), held)) { return false }
    held = plus(held, cells[n])
  }

  true
}

// The same, while the bay is counted.
pub inline fn Bay.queue_has_room(self) -> Bool {
  claim if result {
    @limits is some(most) and every k: Lane { @queue[k] <= most.queue }
  }

  @limits is some(limits) and not any_over(@queue, same(limits.queue))
}

// In the next two functions, `joined(n)` is what joined the fork n seconds ago.

// The cells must have had room for at least `seconds_to_cross`.
pub inline fn Bay.start_counting(edit self, rows: [Row], joined: fn(Size) -> Row) {
  @queue = minus(contents(@cells(rows)), @driving_up(joined))
}

// Brings the cells up to date, after the bay has been counted for this many seconds.
//
// Once a queue has cleared, it makes no difference what came before. So it's usually enough to run
// the last cycle, from an empty bay. If that ends up with the right amount, the queue did clear.
pub inline fn Bay.catch_up(
  self,
  edit rows: [Row],
  phase: Phase,
  seconds_counted: Size,
  first_try: Size,
  joined: fn(Size) -> Row,
) {
  require first_try >= @seconds_to_cross()

  expected = plus(@queue, @driving_up(joined))
  var seconds = first_try
  loop {
    is_whole = seconds >= seconds_counted
    var cells = if is_whole { copy @cells(rows) } else { List.filled(@seconds_to_cross(), zeros) }
    @replay(edit cells, phase, min(seconds, seconds_counted), joined)
    if contents(cells) == expected {
      rows[Int(@at) + 1..][..cells.size].copy_from(cells)
      return
    }

    if is_whole { panic("a bay's count and its cells disagree") }
    seconds *= 3
  }
}

inline fn Bay.replay(self, edit cells: [Row], now: Phase, seconds: Size, joined: fn(Size) -> Row) {
  var phase = now.earlier(seconds), ago = seconds
  while ago > 0 {
    span: Span = min(ago, now.longest_span)
    greens = @light.greens(phase)
    for second in 0..span {
      allowed = if_green(same(@shape.passes), greens, bit_of(second))
      joining = joined(ago - second)
      with_length(@length, length => {
        _ = advance_cells(edit cells[..=length], @shape, true, joining, allowed)
      })
    }

    phase.advance(span)
    ago -= span
  }
}

inline fn Bay.driving_up(self, joined: fn(Size) -> Row) -> Row {
  var total = zeros
  for ago in 2..=@seconds_to_cross() { total = plus(total, joined(ago)) }
  total
}

inline fn contents(cells: [Row]) -> Row {
  var total = zeros
  for row in cells[1..] { total = plus(total, row) }
  total
}

// Moves a counted queue on by a second, and returns what crossed the stop line.
pub inline fn serve(edit queue: Row, reaching: Row, passes: Row, greens: Row, bit: Row) -> Row {
  claim every k: Lane {
    total = (old queue)[k] + reaching[k]
    if total <= u16.max_value() {
      result[k] == min(total, only_if(greens[k] & bit[k] != 0, passes[k]))
        and queue[k] == total - result[k]
    }
  }

  ready = plus(queue, reaching)
  leaving = if_green(lower(ready, passes), greens, bit)
  queue = minus(ready, leaving)
  leaving
}
