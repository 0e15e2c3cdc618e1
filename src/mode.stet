// When bays are counted, as bays.stet describes, and when they're run in cells. A side street's
// three bays share a mode, and each turn from a link has its own.
import ./lights { Phase, max_span }

pub type Mode {
  since: Size,  // When counting began. If they aren't counted, when they were last short of room.
  pub readonly can_be_counted: Bool,
  pub readonly is_counted: Bool,
}

pub type Decision = start_counting | stop_counting | carry_on

// A run starts with an empty road, which has plenty of room.
pub fn Mode.new(can_be_counted: Bool) -> Mode {
  Mode { since: 0, can_be_counted, is_counted: can_be_counted }
}

// This is asked as each span begins. `has_room` says whether the bays could be counted in it.
pub inline fn Mode.decide(
  edit self,
  has_room: Bool,
  seconds_to_cross: Size,
  phase: Phase,
  now: Size,
) -> Decision {
  if @is_counted {
    return if has_room { :carry_on } else { :stop_counting }
  }

  if not has_room {
    @since = now
    return :carry_on
  }

  // Waiting for a whole cycle avoids changing back and forth in each one.
  wait = max_span + max(seconds_to_cross, phase.longest_cycle)
  if now - @since >= wait { :start_counting } else { :carry_on }
}

pub inline fn Mode.start_counting(edit self, now: Size) { (@is_counted, @since) = (true, now) }

pub inline fn Mode.stop_counting(edit self, now: Size) { (@is_counted, @since) = (false, now) }

pub inline fn Mode.seconds_counted(self, now: Size) -> Int { now - @since }
