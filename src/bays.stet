// One turn's traffic on an approach, from the fork to the stop line, under 32 plans.
//
// While a bay takes in all that comes to it, the rest of the avenue only sees what crosses its stop
// line. That's the same as if traffic drove up at full speed and waited in one heap, because
// whatever is held back has a second's full flow in every cell ahead of it. So a bay with plenty of
// room is only *counted*: its queue is one row, and its cells are left as they were. They catch up
// before the bay could turn anything away.
import ./compass { Turn }
import ./lights { Light, Phase, Second, Span, bit_of, if_green, max_span }
import ./plan { Plan }
import ./road { Shape, Way }
import ./rows { Row, any_over, lower, minus, plus, room, room_within, same, zeros }
import ./tape { Gate, Layout }

pub type Bay {
  pub readonly greens: Row,
  pub queue: Row,  // While it's counted, what has had time to cross the stop line but hasn't.
  light: Light,
  cells: List<Row>,  // This turn's part of the fork, and then the bay's own cells.
  pub readonly gate: Gate,
  pub readonly shape: Shape,
  limits: Limits?,  // It's none if the bay can never be counted.
}

// A bay turns nothing away if its first n cells hold at most n times `each_cell`, for every n. And
// once that's so, it stays so for as long as it's true of the whole bay.
type Limits {
  joining: u16,    // The most that can join in a second.
  each_cell: u16,  // The most that a cell can hold and still have room for that.
  contents: u16,   // The most that the bay can hold, and still take a whole span of that.
  queue: u16,      // The same, leaving room for what's still driving up.
}

fn Limits.of(shape: Shape, length: Int, joining: Int) -> Limits? {
  if not shape.keeps_full_flow() or joining > shape.passes { return none }
  each_cell = shape.holds - (joining << 16).ceil_div(shape.wave)
  contents = min(length * each_cell, u16.max_value()) - max_span * joining
  queue = try u16.of(contents - length * joining)
  Limits { joining: u16(joining), each_cell: u16(each_cell), contents: u16(contents), queue }
}

// No more than `most_forking` ever enters the approach's fork in a second.
pub fn Bay.new(way: Way, turn: Turn, most_forking: Size, plans: [Plan], layout: Layout) -> Bay {
  stretch = way.bays[Int(turn)].cells
  Bay {
    greens: zeros,
    queue: zeros,
    light: Light.of(plans, way, turn),
    cells: List.filled(1 + stretch.size(), zeros),
    gate: layout.gate_after(way, turn),
    shape: stretch.shape,
    limits: Limits.of(stretch.shape, stretch.size(), way.split(most_forking)[Int(turn)]),
  }
}

// How many seconds it takes to get from the fork to the far side of the stop line.
pub inline fn Bay.seconds_to_cross(self) -> Size { @cells.size }

pub inline fn Bay.begin_span(edit self, phase: Phase) { @greens = @light.greens(phase) }

// Moves the traffic on by a second, as more joins the fork. Returns what couldn't leave the fork.
pub inline fn Bay.advance(
  edit self,
  edit tape: [Row],
  second: Second,
  bit: Row,
  joining: Row,
) -> Row {
  allowed = if_green(lower(same(@shape.passes), tape[@gate.room()]), @greens, bit)
  (stuck, leaving) = advance_cells(edit @cells, @shape, joining, allowed)
  @gate.admit(edit tape, second, leaving)
  stuck
}

// Returns what couldn't leave the fork, and what crossed the stop line.
inline fn advance_cells(edit cells: [Row], shape: Shape, joining: Row, allowed: Row) -> (Row, Row) {
  // A loop is only unrolled if its length is known, so the usual lengths each get a copy.
  match cells.size {
    4 => advance_each(edit cells, 4, shape, joining, allowed)
    5 => advance_each(edit cells, 5, shape, joining, allowed)
    else => advance_each(edit cells, cells.size, shape, joining, allowed)
  }
}

inline fn advance_each(
  edit cells: [Row],
  count: Size,
  shape: Shape,
  joining: Row,
  allowed: Row,
) -> (Row, Row) {
  require count == cells.size, count >= 2

  var here = cells[1], coming = lower(cells[0], room(shape, here))
  stuck = minus(cells[0], coming)
  cells[0] = plus(stuck, joining)
  for i in 2..count {
    next = cells[i]
    going = lower(here, room_within(shape, next))
    cells[i - 1] = plus(minus(here, going), coming)
    (coming, here) = (going, next)
  }

  leaving = lower(here, allowed)
  cells[count - 1] = plus(minus(here, leaving), coming)
  (stuck, leaving)
}

// How many more cells this lane's traffic has to enter before it reaches the stop line.
pub fn Bay.cells_to_go(self, lane: Size) -> Int {
  var total = 0
  for i, row in @cells { total += Int(row[lane]) * (@cells.size - 1 - i) }
  total
}

pub fn Bay.can_be_counted(self) -> Bool { @limits is not none }

// Whether the cells are sure to take in all that comes in the next span, in every lane.
pub inline fn Bay.cells_have_room(self) -> Bool {
  limits = @limits else return false
  if any_over(@cells[0], same(limits.joining)) { return false }
  var held = zeros
  for n in 1..@cells.size {
    // What's left of the limit is tested, since the sum might not fit in a u16.
    limit = u16(min(n * limits.each_cell, limits.contents))
    if any_over(@cells[n], minus(same(limit), held)) { return false }
    held = plus(held, @cells[n])
  }

  true
}

// The same, while the bay is counted.
pub inline fn Bay.queue_has_room(self) -> Bool {
  @limits is some(limits) and not any_over(@queue, same(limits.queue))
}

// In the next two functions, `joined(n)` is what joined the fork n seconds ago.

// The cells must have had room for at least `seconds_to_cross`.
pub inline fn Bay.start_counting(edit self, joined: fn(Size) -> Row) {
  @queue = minus(contents(@cells), @driving_up(joined))
}

// Brings the cells up to date, after the bay has been counted for this many seconds.
//
// Once a queue has cleared, it makes no difference what came before. So it's usually enough to run
// the last cycle, from an empty bay. If that ends up with the right amount, the queue did clear.
pub inline fn Bay.catch_up(
  edit self,
  phase: Phase,
  seconds_counted: Size,
  first_try: Size,
  joined: fn(Size) -> Row,
) {
  require first_try >= @seconds_to_cross()

  expected = plus(@queue, @driving_up(joined))
  var seconds = first_try
  loop {
    is_whole = seconds >= seconds_counted
    var cells = if is_whole { copy @cells } else { List.filled(@cells.size, zeros) }
    @replay(edit cells, phase, min(seconds, seconds_counted), joined)
    if is_whole or contents(cells) == expected {
      @cells = cells
      return
    }

    seconds *= 3
  }
}

inline fn Bay.replay(self, edit cells: [Row], now: Phase, seconds: Size, joined: fn(Size) -> Row) {
  var phase = now.earlier(seconds), ago = seconds
  while ago > 0 {
    span: Span = min(ago, now.longest_span)
    greens = @light.greens(phase)
    for second in 0..span {
      allowed = if_green(same(@shape.passes), greens, bit_of(second))
      _ = advance_cells(edit cells, @shape, joined(ago - second), allowed)
    }

    phase.advance(span)
    ago -= span
  }
}

inline fn Bay.driving_up(self, joined: fn(Size) -> Row) -> Row {
  var total = zeros
  for ago in 2..=@seconds_to_cross() { total = plus(total, joined(ago)) }
  total
}

inline fn contents(cells: [Row]) -> Row {
  var total = zeros
  for row in cells[1..] { total = plus(total, row) }
  total
}

// Moves a counted queue on by a second, and returns what crossed the stop line.
pub inline fn serve(edit queue: Row, reaching: Row, passes: Row, greens: Row, bit: Row) -> Row {
  ready = plus(queue, reaching)
  leaving = if_green(lower(ready, passes), greens, bit)
  queue = minus(ready, leaving)
  leaving
}
