// The left and right turns from a link, under 32 plans.
//
// These bays are seldom full, so each is counted whenever it can be, as bays.stet describes. Its
// traffic leaves the avenue, so nothing waits for it, and it's counted after the span has been run.
import ./bays { Bay, serve }
import ./compass { Turn }
import ./lights { Phase, Second, Span, bit_of, max_span }
import ./links { Link }
import ./plan { Plan }
import ./road { Share, Way }
import ./rows { Row, any_over, lower, minus, plus, same, share_of, width, zeros }
import ./tape { Layout }

// A queue that takes longer than this to clear is run in cells, to keep the history small.
const max_seconds_queued = 240

type TurnBay {
  bay: Bay,
  // While it's counted, no more than this many seconds have passed since its cells were up to date
  // or its queue cleared.
  seconds_queued: Row,
  taken_first: Share,  // A right turn's share is of what doesn't turn left.
  share: Share,
  is_counted: Bool,
  since: Size,  // When counting began. If it isn't counted, when it was last short of room.
}

fn TurnBay.new(way: Way, turn: Turn, plans: [Plan], layout: Layout) -> TurnBay {
  bay = Bay.new(way, turn, way.trunk.shape.passes, plans, layout)
  (taken_first, share) = if turn is :left {
    (u16(0), way.left_share)
  } else {
    (way.left_share, way.right_share)
  }

  is_counted = bay.can_be_counted()
  TurnBay { bay, seconds_queued: zeros, taken_first, share, is_counted, since: 0 }
}

inline fn part_of(forking: Row, taken_first: Share, share: Share) -> Row {
  share_of(minus(forking, share_of(forking, taken_first)), share)
}

pub type Turns {
  bays: [TurnBay; 2],  // Left, then right.
  history: History,
  longest_queued: u16,
}

// What entered the fork in each of the latest seconds. It's a ring, which starts full of zeros.
type History { rows: List<Row>, next: Size }

inline fn History.position(self, ago: Size) -> Size {
  require 1 <= ago <= @rows.size

  if ago <= @next { @next - ago } else { @next + @rows.size - ago }
}

inline fn History.after(self, position: Size) -> Size {
  if position + 1 == @rows.size { 0 } else { position + 1 }
}

pub fn Turns.new(way: Way, plans: [Plan], phase: Phase, layout: Layout) -> Turns {
  bays = [TurnBay.new(way, :left, plans, layout), TurnBay.new(way, :right, plans, layout)]

  // A queue that clears in each cycle is never this old as a span begins.
  longest_queued = min(phase.longest_cycle + max_span, max_seconds_queued)
  seconds_kept = longest_queued + max_span + bays[0].bay.seconds_to_cross()
  history = History { rows: List.filled(seconds_kept, zeros), next: 0 }
  Turns { bays, history, longest_queued: u16(longest_queued) }
}

pub inline fn Turns.is_counted(self, side: Size) -> Bool { @bays[side].is_counted }

// Decides which of the bays are counted in this span.
pub inline fn Turns.begin_span(edit self, phase: Phase, now: Size) {
  for side in 0..2 {
    edit turn = @bays[side]
    turn.bay.begin_span(phase)
    if turn.is_counted {
      if not turn.bay.queue_has_room() or any_over(turn.seconds_queued, same(@longest_queued)) {
        turn.stop_counting(@history, phase, now)
      }
    } else if not turn.bay.cells_have_room() {
      turn.since = now
    } else if now - turn.since >= max_span + max(turn.bay.seconds_to_cross(), phase.longest_cycle) {
      // Waiting for a whole cycle avoids changing back and forth in each one.
      turn.start_counting(@history, now)
    }
  }
}

simd fn TurnBay.start_counting(edit self, history: History, now: Size) {
  (taken_first, share) = (@taken_first, @share)
  @bay.start_counting(ago => part_of(history.rows[history.position(ago)], taken_first, share))
  (@is_counted, @since, @seconds_queued) = (true, now, zeros)
}

simd fn TurnBay.stop_counting(edit self, history: History, phase: Phase, now: Size) {
  (taken_first, share) = (@taken_first, @share)
  @bay.catch_up(phase, now - @since, history.rows.size, ago => {
    part_of(history.rows[history.position(ago)], taken_first, share)
  })

  (@is_counted, @since) = (false, now)
}

pub fn Turns.stop_counting(edit self, phase: Phase, now: Size) {
  for edit turn in @bays {
    if turn.is_counted { turn.stop_counting(@history, phase, now) }
  }
}

// Runs a bay that isn't counted for one second. This comes after its link's `advance`.
pub inline fn Turns.advance(
  edit self,
  side: Size,
  edit link: Link,
  edit tape: [Row],
  second: Second,
  bit: Row,
) {
  edit turn = @bays[side]
  joining = part_of(link.forked(tape)[second], turn.taken_first, turn.share)
  link.leave_in_fork(turn.bay.advance(edit tape, second, bit, joining))
}

// Runs the bays that are counted. This comes before the link's `end_span`.
pub inline fn Turns.end_span(edit self, link: Link, edit tape: [Row], span: Span) {
  var from = @history.position(@bays[0].bay.seconds_to_cross()), to = @history.next
  var queues = [@bays[0].bay.queue, @bays[1].bay.queue], shortest = [same(1), same(1)]
  var bit = bit_of(0)

  // The light of a bay that isn't counted is taken to be red. Its queue may wrap, and is unused.
  greens = [
    if @bays[0].is_counted { @bays[0].bay.greens } else { zeros },
    if @bays[1].is_counted { @bays[1].bay.greens } else { zeros },
  ]
  (left_share, right_share) = (@bays[0].share, @bays[1].share)
  (passes, exit) = (same(@bays[0].bay.shape.passes), @bays[0].bay.gate)
  for second in 0..span {
    forking = @history.rows[from]
    @history.rows[to] = link.forked(tape)[second]
    left = share_of(forking, left_share)
    reaching = [left, share_of(minus(forking, left), right_share)]
    var leaving = zeros
    for side in 0..2 {
      leaving = plus(leaving, serve(edit queues[side], reaching[side], passes, greens[side], bit))
      shortest[side] = lower(shortest[side], queues[side])
    }

    exit.admit(edit tape, second, leaving)
    (from, to, bit) = (@history.after(from), @history.after(to), plus(bit, bit))
  }

  @history.next = to
  for side in 0..2 {
    edit turn = @bays[side]
    if not turn.is_counted { continue }
    turn.bay.queue = queues[side]
    for k in 0..width {
      earlier = if shortest[side][k] == 0 { 0 } else { turn.seconds_queued[k] }
      turn.seconds_queued[k] = earlier +% u16(span)
    }
  }
}

pub fn Turns.cells_to_go(self, lane: Size) -> Int { @bays.sum(turn => turn.bay.cells_to_go(lane)) }
