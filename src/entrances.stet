// An approach where traffic enters from outside, under 32 plans. Its trunk is one cell.
//
// A quiet side street is counted, as bays.stet describes. What reaches its stop lines is then known
// from the arrivals alone, so it runs a whole span at once, ahead of the avenue.
import arrays
import ./avenue { PerHour }
import ./bays { Bay, serve }
import ./compass { Turn }
import ./lights { Phase, Second, Span, bit_of, max_span }
import ./plan { Plan }
import ./road { Road, Shape, Share }
import ./rows { Row, WideRow, any_over, same, lower, minus, plus, room, share_of, width, zeros }
import ./tape { Layout }

pub type Entrance {
  waiting: WideRow,  // A day at the highest arrival rate fits in a u32.
  trunk: Row,
  fork: Row,  // The sum of its three parts.
  bays: [Bay; 3],
  queues_before: [Row; 3],  // As the span began, in case it's cut short.
  reaching: [u16; 3],       // What reaches each stop line in a second, if nothing holds it up.
  can_be_counted: Bool,
  pub readonly is_counted: Bool,
  since: Size,  // When counting began. If it isn't counted, when it was last short of room.
  most_arriving: u16,
  way: Size,
  shape: Shape,
  left_share: Share,
  right_share: Share,
}

pub fn Entrance.new(road: Road, index: Size, plans: [Plan], layout: Layout) -> Entrance {
  way = road.ways[index]
  most_arriving = road.periods.map(period => period.arrivals[index]).max() else 0
  bays = arrays.map(
    [Turn.left, :through, :right],
    turn => Bay.new(way, turn, most_arriving, plans, layout),
  )

  // A trunk's last group overhangs its gate, and mustn't see a queue in what's yet to enter.
  feeds_freely = way.bays.all(
    bay => bay.leads_to.map(next => road.ways[next].trunk.shape.keeps_full_flow()) else true
  )
  can_be_counted = not way.heading.is_on_avenue()
    and feeds_freely
    and most_arriving <= way.trunk.shape.passes
    and bays.all(bay => bay.can_be_counted())
  Entrance {
    waiting: [0; width],
    trunk: zeros,
    fork: zeros,
    bays,
    queues_before: [zeros; 3],
    reaching: [0; 3],
    can_be_counted,
    is_counted: can_be_counted,
    since: 0,
    most_arriving: u16(most_arriving),
    way: index,
    shape: way.trunk.shape,
    left_share: way.left_share,
    right_share: way.right_share,
  }
}

// How long traffic takes from its arrival until it can cross the stop line.
pub fn Entrance.seconds_to_cross(self) -> Size { 1 + @bays[0].seconds_to_cross() }

// This has to be called whenever another period's traffic starts to reach the stop lines.
pub fn Entrance.note_arrivals(edit self, road: Road, now: Size) {
  amounts = road.ways[@way].split(road.arrivals_at(@way, now - @seconds_to_cross()))
  @reaching = arrays.map(amounts, amount => u16(amount))
}

// Decides whether the street is counted in this span, and if so, runs all of it.
pub inline fn Entrance.begin_span(
  edit self,
  road: Road,
  edit tape: [Row],
  phase: Phase,
  now: Size,
  span: Span,
) {
  for turn in 0..3 { @bays[turn].begin_span(phase) }
  if @is_counted {
    if not @can_go_on_counting(tape) { @stop_counting(road, phase, now) }
  } else if not @has_room(tape) {
    @since = now
  } else if now - @since >= max_span + max(@seconds_to_cross(), phase.longest_cycle) {
    // Waiting for a whole cycle avoids changing back and forth in each one.
    @start_counting(road, now)
  }

  if not @is_counted { return }
  @queues_before = [@bays[0].queue, @bays[1].queue, @bays[2].queue]
  gates = [@bays[0].gate, @bays[1].gate, @bays[2].gate]
  @count(span, (turn, second, leaving) => gates[turn].admit(edit tape, second, leaving))
}

// Takes back the end of a span that was cut short.
pub inline fn Entrance.cut_span(edit self, span: Span) {
  if @is_counted {
    @count(span, (_, _, _) => {})
  }
}

inline fn Entrance.count(edit self, span: Span, leave: fn(Int, Second, Row)) {
  var queues = copy @queues_before, bit = bit_of(0)
  greens = [@bays[0].greens, @bays[1].greens, @bays[2].greens]
  reaching = [same(@reaching[0]), same(@reaching[1]), same(@reaching[2])]
  passes = [same(@bays[0].shape.passes), same(@bays[1].shape.passes), same(@bays[2].shape.passes)]
  for second in 0..span {
    for turn in 0..3 {
      leave(turn, second, serve(edit queues[turn], reaching[turn], passes[turn], greens[turn], bit))
    }

    bit = plus(bit, bit)
  }

  for turn in 0..3 { @bays[turn].queue = queues[turn] }
}

// Each link looks out for a gate that's short of room later in the span, and cuts it short.
inline fn Entrance.can_go_on_counting(self, tape: [Row]) -> Bool {
  for turn in 0..3 {
    bay = @bays[turn]
    var queue = bay.queue
    leaving =
      serve(edit queue, same(@reaching[turn]), same(bay.shape.passes), bay.greens, bit_of(0))
    if any_over(leaving, tape[bay.gate.room()]) or not bay.queue_has_room() { return false }
  }

  true
}

// Whether all that arrives in the next span is sure to get into its bay at full speed. It also asks
// for room beyond the stop lines, since otherwise counting would soon have to stop again.
inline fn Entrance.has_room(self, tape: [Row]) -> Bool {
  if not @can_be_counted or any_over(@trunk, same(@most_arriving)) { return false }
  for bay in @bays {
    if any_over(same(bay.shape.passes), tape[bay.gate.room()]) or not bay.cells_have_room() {
      return false
    }
  }

  @waiting == [0; width]
}

simd fn Entrance.start_counting(edit self, road: Road, now: Size) {
  index = @way
  for turn in 0..3 {
    @bays[turn].start_counting(ago => joining(road, index, turn, now - ago))
  }

  (@is_counted, @since) = (true, now)
}

pub simd fn Entrance.stop_counting(edit self, road: Road, phase: Phase, now: Size) {
  (index, seconds) = (@way, now - @since)
  for turn, edit bay in @bays {
    first_try = phase.longest_cycle + bay.seconds_to_cross()
    bay.catch_up(phase, seconds, first_try, ago => joining(road, index, turn, now - ago))
  }

  @trunk = same(u16(road.arrivals_at(index, now - 1)))
  @fork = same(u16(road.arrivals_at(index, now - 2)))
  (@is_counted, @since) = (false, now)
}

// What joins a turn's part of the fork in one second of the run, if nothing holds it up.
inline fn joining(road: Road, way: Size, turn: Size, second: Int) -> Row {
  same(u16(road.ways[way].split(road.arrivals_at(way, second - 1))[turn]))
}

pub inline fn Entrance.advance(
  edit self,
  edit tape: [Row],
  second: Second,
  bit: Row,
  arrivals: [PerHour],
) {
  entering = admit(edit @waiting, u32(arrivals[@way]), room(@shape, @trunk))
  forking = lower(@trunk, room(@shape, @fork))
  @trunk = plus(minus(@trunk, forking), entering)

  left = share_of(forking, @left_share)
  right = share_of(minus(forking, left), @right_share)
  var fork = plus(forking, @bays[0].advance(edit tape, second, bit, left))
  fork = plus(fork, @bays[1].advance(edit tape, second, bit, minus(minus(forking, left), right)))
  @fork = plus(fork, @bays[2].advance(edit tape, second, bit, right))
}

// Adds the arrivals to what's waiting, and takes out as much as there's room for.
inline fn admit(edit waiting: WideRow, arriving: u32, space: Row) -> Row {
  var entering = zeros
  for k in 0..width {
    ready = waiting[k] +% arriving
    admitted = min(ready, u32(space[k]))
    waiting[k] = ready -% admitted
    entering[k] = u16.wrap(admitted)
  }

  entering
}

// Traffic has spent one second moving for each cell that it has entered.
pub fn Entrance.seconds_moving(self, road: Road, lane: Size) -> Int {
  arrived = road.periods.sum(period => period.arrivals[@way] * (period.end - period.start))
  forked = arrived - @waiting[lane] - @trunk[lane]
  forked * road.ways[@way].length() + @trunk[lane] - @bays.sum(bay => bay.cells_to_go(lane))
}
