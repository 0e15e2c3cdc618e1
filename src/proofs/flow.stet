// Why a second overfills no cell, though each approach decides its moves by itself. Only a block's
// first cell is fed by other approaches, and those conflict, so just one of them is green.
part of flow

spec fn Scene.feeds(self, from: Int, to: Int) -> Bool {
  opaque

  way = @road.ways.get(from) else return false
  any turn: Turn {
    @is_green(way, turn) and way.bays[Int(turn)].leads_to is some(next) and next == to
  }
}

// Whether traffic may still join this approach, once the first few have made their moves.
spec fn Scene.may_be_fed(self, done: Int, to: Int) -> Bool {
  @road.ways.get(to) is some(way) and way.is_entrance and to >= done
    or any from in done..@road.ways.size { @feeds(from, to) }
}

spec fn Scene.is_partly_advanced(self, done: Int, i: Int, cell: Int, after: [Size]) -> Bool {
  opaque

  way = @road.ways.get(i) else return false
  joined = held(after, cell) - held(@cells, cell) - only_if(i < done, @gain(way, cell))
  0 <= joined <= only_if(cell == way.trunk.first and not @may_be_fed(done, i), @space_at_start(way))
}

pub spec fn Scene.is_done_up_to(self, done: Int, after: [Size]) -> Bool {
  every i, way in @road.ways {
    every cell in way.trunk.first..=way.last_cell() { @is_partly_advanced(done, i, cell, after) }
  }
}

proof fn merging_turns_conflict(
  scene: Scene,
  a: Way,
  a_turn: Turn,
  b: Way,
  b_turn: Turn,
  next: Way,
) {
  require a.turns_into(a_turn, next), b.turns_into(b_turn, next), a.heading != b.heading
  claim not (scene.is_green(a, a_turn) and scene.is_green(b, b_turn))

  // Two turns into the same block conflict, and every timetable keeps conflicts apart.
  if scene.timetable.sites.get(a.intersection) is some(lights) {
    greens.conflicts_are_kept_apart(
      lights,
      :vehicles(a.heading, a_turn),
      :vehicles(b.heading, b_turn),
      scene.second,
      scene.second,
    )
  }
}

proof fn one_approach_feeds_a_block(scene: Scene, a: Int, b: Int, to: Int) {
  require scene.feeds(a, to), scene.feeds(b, to)
  claim a == b and 0 <= to < scene.road.ways.size and not scene.road.ways[to].is_entrance

  ways = scene.road.ways
  prove every a_turn: Turn {
    every b_turn: Turn {
      if a != b and ways[a].turns_into(a_turn, ways[to]) and ways[b].turns_into(b_turn, ways[to]) {
        not (scene.is_green(ways[a], a_turn) and scene.is_green(ways[b], b_turn))
      }
    }
  } by {
    merging_turns_conflict(scene, ways[a], a_turn, ways[b], b_turn, ways[to])
  }
}

proof fn gain_from_another(scene: Scene, from: Int, to: Int, cell: Int) {
  ways = scene.road.ways

  require 0 <= from < ways.size, 0 <= to < ways.size, from != to
  require ways[to].trunk.first <= cell <= ways[to].last_cell()

  claim 0
    <= scene.gain(ways[from], cell)
    <= only_if(
      cell == ways[to].trunk.first and scene.feeds(from, to),
      scene.space_at_start(ways[to]),
    )

  prove every turn: Turn {
    if scene.leads_to(ways[from], turn, cell) {
      ways[from].bays[Int(turn)].leads_to is some(next)
        and next == to
        and ways[from].turns_into(turn, ways[to])
    }
  }
}

pub proof fn one_more_is_done(scene: Scene, done: Int, entering: Int, was: [Size], now: [Size]) {
  require 0 <= done < scene.road.ways.size, scene.is_done_up_to(done, was)

  way = scene.road.ways[done]

  require 0 <= entering <= only_if(way.is_entrance, scene.space_at_start(way))
  require every cell in 0..scene.road.cell_count {
    held(now, cell)
      == held(was, cell) + scene.gain(way, cell) + only_if(cell == way.trunk.first, entering)
  }

  claim scene.is_done_up_to(done + 1, now)

  prove every i, other in scene.road.ways {
    every cell in other.trunk.first..=other.last_cell() {
      scene.is_partly_advanced(done + 1, i, cell, now)
    }
  } by {
    prove every from in 0..scene.road.ways.size {
      if scene.feeds(from, i) {
        not other.is_entrance and (from == done or not scene.feeds(done, i))
      }
    } by {
      one_approach_feeds_a_block(scene, from, if scene.feeds(done, i) { done } else { from }, i)
    }

    if i != done { gain_from_another(scene, done, i, cell) }
  }
}

proof fn stretch_still_fits(scene: Scene, way: Way, stretch: Stretch, after: [Size]) {
  require scene.road.ways.has(way),
    scene.has_advanced(way, after),
    stretch_fits(scene.cells, stretch)
  require stretch == way.trunk or any bay in way.bays { stretch == bay.cells }
  claim stretch_fits(after, stretch)

  prove every cell in stretch.first..=stretch.last { held(after, cell) <= stretch.shape.holds } by {
    // A cell gains no more than it had room for, and the first gains nothing from its own approach.
    gain_needs_space(scene.cells, way, stretch, cell)
    leads_elsewhere(scene, way, cell)
  }
}

proof fn leads_elsewhere(scene: Scene, way: Way, cell: Int) {
  require scene.road.ways.has(way), way.trunk.first <= cell <= way.last_cell()
  claim every turn: Turn { not scene.leads_to(way, turn, cell) }
  claim scene.gain(way, cell) <= gain_within(scene.cells, way, cell)
}

proof fn gain_needs_space(cells: [Size], way: Way, stretch: Stretch, cell: Int) {
  require stretch == way.trunk or any bay in way.bays { stretch == bay.cells }
  require stretch.first <= cell <= stretch.last
  claim gain_within(cells, way, cell)
    <= only_if(cell != way.trunk.first, space(stretch.shape, held(cells, cell)))
}

proof fn fork_gain_needs_space(cells: [Size], way: Way) {
  claim gain_within(cells, way, way.fork)
      + gain_within(cells, way, way.fork + 1)
      + gain_within(cells, way, way.fork + 2)
    <= forking(cells, way)
}

pub proof fn way_still_fits(scene: Scene, way: Way, after: [Size]) {
  require scene.road.ways.has(way), scene.has_advanced(way, after), fits(scene.cells, way)
  claim fits(after, way)

  stretch_still_fits(scene, way, way.trunk, after)

  fork_gain_needs_space(scene.cells, way)
  prove every cell in way.fork..way.fork + 3 {
    held(after, cell) <= held(scene.cells, cell) + gain_within(scene.cells, way, cell)
  } by {
    leads_elsewhere(scene, way, cell)
  }
}

pub proof fn stop_line_holds(scene: Scene, way: Way, turn: Turn, after: [Size]) {
  require scene.road.ways.has(way), scene.has_advanced(way, after), scene.is_stopped(way, turn)

  last = way.bays[Int(turn)].cells.last
  claim scene.crossing(way, turn) == 0 and held(after, last) >= held(scene.cells, last)
}
