// The left and right turns from a link, under 32 plans.
//
// These bays are seldom full, so each is counted whenever it can be, as bays.stet describes. Its
// traffic leaves the avenue, so nothing waits for it, and it's counted after the span has been run.
import ./bays { Bay, Tick, advance_bay, rows_in_bay, serve, with_length }
import ./compass { Turn }
import ./lights { Phase, Schedule, Span, bit_of, max_span }
import ./mode { Mode }
import ./road { Shape, Way, whole_share }
import ./rows { Row, WideRow, any_over, lower, plus, same, wide_plus, width, zeros }
import ./shares { Fractions, Shares }
import ./tape { Gate, Layout }

// A bay is run in cells if it takes longer than this to cross, or if its queue takes longer than
// this to clear. That keeps the history small.
const max_seconds_to_cross = 32
const max_seconds_queued = 240

// What entered each link's fork in each of the latest seconds. It's a ring, and starts with zeros.
pub type History {
  rows: List<Row>,  // By second, and then by link.
  links: Size,
  next: Size,
  longest_queued: u16,
}

pub fn History.new(turns: [Turns], phase: Phase) -> History {
  // A queue that clears in each cycle is never this old as a span begins.
  longest_queued = min(phase.longest_cycle + max_span, max_seconds_queued)
  margin = max_span + (turns.map(each => each.lag).max() else 0)

  // If every batch asks for the same amount, each one can reuse the last one's memory.
  var rows = List<Row>()
  rows.reserve((max_seconds_queued + margin) * turns.size)
  rows.grow_by((longest_queued + margin) * turns.size, zeros)
  History { rows, links: turns.size, next: 0, longest_queued: u16(longest_queued) }
}

// Returns where the next second's rows go.
pub inline fn History.add_second(edit self) -> edit [Row] {
  at = @next
  @next = if at + @links == @rows.size { 0 } else { at + @links }
  @rows[at..at + @links]
}

inline fn History.position(self, link: Size, ago: Size) -> Size {
  back = ago * @links
  if back > @rows.size { panic("the history doesn't go back that far") }
  link + if back <= @next { @next - back } else { @next + @rows.size - back }
}

// What's read in every second in which a turn's bay isn't counted.
pub type TurnCells {
  link: u32,
  fork: u32,
  at: u32,
  length: u32,
  gate: Gate,
  shape: Shape,
  shares: Shares,
  turn: Turn,
}

inline fn TurnCells.part_of(self, forking: Row) -> Row {
  parts = @shares.split(forking)
  if @turn is :left { parts[0] } else { parts[2] }
}

inline fn TurnCells.joined(self, history: History, ago: Size) -> Row {
  @part_of(history.rows[history.position(@link, ago)])
}

// This comes after the links have advanced. What's stuck in front of the bay takes up the fork's
// room.
pub inline fn TurnCells.advance(
  self,
  forked: [Row],
  edit rows: [Row],
  edit tape: [Row],
  tick: Tick,
) {
  joining = @part_of(forked[@link])
  with_length(@length, length => {
    edit own = rows[@at..Int(@at) + rows_in_bay(length)]
    stuck = advance_bay(edit own, @shape, true, joining, @gate, edit tape, tick)
    rows[@fork] = plus(rows[@fork], stuck)
  })
}

type TurnBay {
  // While it's counted, no more than this many seconds have passed since its cells were up to date
  // or its queue cleared.
  seconds_queued: Row,
  bay: Bay,
  cells: TurnCells,
  mode: Mode,
  has_share: Bool,
}

fn TurnBay.new(way: Way, turn: Turn, link: u32, fork: u32, take bay: Bay) -> TurnBay {
  cells = TurnCells {
    link,
    fork,
    at: bay.at,
    length: bay.length,
    gate: bay.gate,
    shape: bay.shape,
    shares: Shares.of(way),
    turn,
  }

  share = if turn is :left { way.left_share } else { way.right_share }

  // A count uses Fractions, which can't hold a whole share.
  can_be_counted =
    bay.can_be_counted() and share < whole_share and bay.seconds_to_cross() <= max_seconds_to_cross
  TurnBay {
    seconds_queued: zeros,
    bay,
    cells,
    mode: Mode.new(can_be_counted),
    has_share: share > 0,
  }
}

// Whether the bay could be counted in the next span. A queue mustn't outlast the history.
inline fn TurnBay.has_room(self, rows: [Row], history: History) -> Bool {
  if not @mode.is_counted { return @mode.can_be_counted and @bay.cells_have_room(rows) }
  @bay.queue_has_room() and not any_over(@seconds_queued, same(history.longest_queued))
}

simd fn TurnBay.start_counting(edit self, rows: [Row], history: History, now: Size) {
  cells = @cells
  @bay.start_counting(rows, ago => cells.joined(history, ago))
  @mode.start_counting(now)
  @seconds_queued = zeros
}

simd fn TurnBay.stop_counting(
  edit self,
  edit rows: [Row],
  history: History,
  phase: Phase,
  now: Size,
) {
  all_of_it = history.rows.size / history.links
  @bay.catch_up(
    edit rows,
    phase,
    @mode.seconds_counted(now),
    all_of_it,
    ago => @cells.joined(history, ago),
  )
  @mode.stop_counting(now)
}

pub type Turns {
  // What entered the fork more than `lag` seconds ago. A day at the highest flow fits in a u32.
  forked: WideRow,
  bays: [TurnBay; 2],  // Left, then right.
  fractions: Fractions,
  link: Size,
  lag: Size,  // How long a counted turn takes to cross its bay.
}

// `fork` is the row that has the sum of the link's fork.
pub fn Turns.new(
  way: Way,
  link: u32,
  fork: u32,
  schedule: Schedule,
  layout: Layout,
  edit rows: List<Row>,
) -> Turns {
  left = Bay.new(way, :left, way.trunk.shape.passes, schedule, layout, edit rows)
  right = Bay.new(way, :right, way.trunk.shape.passes, schedule, layout, edit rows)
  Turns {
    forked: [0; width],
    lag: min(left.seconds_to_cross(), max_seconds_to_cross),
    bays: [TurnBay.new(way, :left, link, fork, left), TurnBay.new(way, :right, link, fork, right)],
    fractions: Fractions.of(way),
    link,
  }
}

// Decides which of the bays are counted in this span, and adds the others to `busy`.
pub inline fn Turns.begin_span(
  edit self,
  edit rows: [Row],
  history: History,
  phase: Phase,
  now: Size,
  edit busy: List<TurnCells>,
) {
  for side in 0..2 {
    edit turn = @bays[side]
    turn.bay.begin_span(edit rows, phase)
    has_room = turn.has_room(rows, history)
    match turn.mode.decide(has_room, @lag, phase, now) {
      :start_counting => turn.start_counting(rows, history, now)
      :stop_counting => turn.stop_counting(edit rows, history, phase, now)
      :carry_on => {}
    }

    if not turn.mode.is_counted and turn.has_share { busy.push(turn.cells) }
  }
}

// Runs the bays that are counted.
pub inline fn Turns.end_span(
  edit self,
  rows: [Row],
  history: History,
  edit tape: [Row],
  span: Span,
) {
  var queues = [@bays[0].bay.queue, @bays[1].bay.queue], shortest = [same(1), same(1)]
  var from = history.position(@link, @lag + span), forked = zeros, bit = bit_of(0)

  // The light of a bay that isn't counted is taken to be red. Its queue may wrap, and is unused.
  greens = [
    if @bays[0].mode.is_counted { @bays[0].bay.greens(rows) } else { zeros },
    if @bays[1].mode.is_counted { @bays[1].bay.greens(rows) } else { zeros },
  ]
  fractions = @fractions
  (passes, exit) = (same(@bays[0].bay.shape.passes), @bays[0].bay.gate)
  for second in 0..span {
    forking = history.rows[from]
    forked = plus(forked, forking)
    parts = fractions.split(forking)
    reaching = [parts[0], parts[2]]
    var leaving = zeros
    for side in 0..2 {
      leaving = plus(leaving, serve(edit queues[side], reaching[side], passes, greens[side], bit))
      shortest[side] = lower(shortest[side], queues[side])
    }

    exit.admit(edit tape, second, leaving)
    bit = plus(bit, bit)
    from += history.links
    if from >= history.rows.size { from = @link }
  }

  @forked = wide_plus(@forked, forked)
  for side in 0..2 {
    edit turn = @bays[side]
    if not turn.mode.is_counted { continue }
    turn.bay.queue = queues[side]
    for k in 0..width {
      earlier = if shortest[side][k] == 0 { 0 } else { turn.seconds_queued[k] }
      turn.seconds_queued[k] = earlier +% u16(span)
    }
  }
}

pub fn Turns.stop_counting(edit self, edit rows: [Row], history: History, phase: Phase, now: Size) {
  for edit turn in @bays {
    if turn.mode.is_counted { turn.stop_counting(edit rows, history, phase, now) }
  }
}

pub fn Turns.total_forked(self, history: History, lane: Size) -> Int {
  var total = Int(@forked[lane])
  for ago in 1..=@lag { total += history.rows[history.position(@link, ago)][lane] }
  total
}

pub fn Turns.cells_to_go(self, rows: [Row], lane: Size) -> Int {
  @bays.sum(turn => turn.bay.cells_to_go(rows, lane))
}

pub fn Turns.remaining(self, rows: [Row], lane: Size) -> Int {
  @bays.sum(turn => turn.bay.remaining(rows, lane))
}
