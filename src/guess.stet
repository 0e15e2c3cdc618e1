// The plans that a search starts from. They're what an engineer would try first: green time in
// proportion to the traffic, and offsets that follow a vehicle along the avenue.
import ./avenue { Avenue }
import ./compass { Heading, Turn }
import ./plan { Plan }
import ./road { Road, way_index }
import ./timing { Choice, Cycle, no_slot }

pub type Wave = eastward | westward | all_together

// The share of the time for which each movement needs a green, by Way and turn, if nothing queued.
pub type Loads { by_way: List<[F64; 3]> }

pub fn Loads.of(avenue: Avenue, road: Road) -> Loads {
  seconds = F64(road.end() - road.start())
  var flows = List.filled_by(road.ways.size, i => {
    F64(road.periods.sum(period => period.arrivals[i] * (period.end - period.start))) / seconds
  })

  // In this order, each approach comes after all of those that feed it.
  var order = List<Size>()
  count = avenue.intersections.size
  for i in 0..count {
    order.extend([way_index(i, :northbound), way_index(i, :southbound)])
  }

  for i in 0..count {
    order.extend([way_index(i, :eastbound), way_index(count - 1 - i, :westbound)])
  }

  var by_way = List.filled(road.ways.size, [0.0; 3])
  for i in order {
    way = road.ways[i]
    for turn, bay in way.bays {
      flow = flows[i] * F64(avenue.approach(way.intersection, way.heading).shares[turn]) / 100.0
      by_way[i][turn] = flow / F64(bay.cells.shape.passes)
      if bay.leads_to is some(next) { flows[next] += flow }
    }
  }

  Loads { by_way }
}

pub fn Loads.at(self, intersection: Size, heading: Heading, turn: Turn) -> F64 {
  @by_way[way_index(intersection, heading)][Int(turn)]
}

// A heading and the oncoming left turn take turns, so their loads add up.
fn Loads.of_pair(self, intersection: Size, heading: Heading) -> F64 {
  ahead = max(@at(intersection, heading, :through), @at(intersection, heading, :right))
  ahead + @at(intersection, heading.opposite(), :left)
}

fn Loads.of_half(self, intersection: Size, heading: Heading) -> F64 {
  max(@of_pair(intersection, heading), @of_pair(intersection, heading.opposite()))
}

pub fn first_guess(avenue: Avenue, road: Road, loads: Loads, cycle: Cycle, wave: Wave) -> Plan {
  var wishes = List<Choice>(), travel = 0
  for i in 0..avenue.intersections.size {
    if i > 0 { travel += road.ways[way_index(i, :eastbound)].length() }
    on_avenue = loads.of_half(i, :eastbound)
    total = on_avenue + loads.of_half(i, :northbound)
    var lefts = [no_slot; 4]
    for heading in Heading.all {
      lefts[Int(heading)].seconds = portion(cycle, loads.at(i, heading, :left), total)
    }

    offset = match wave {
      :eastward => travel
      :westward => -travel
      :all_together => 0
    }

    wishes.push(Choice { offset, avenue_half: portion(cycle, on_avenue, total), lefts })
  }

  Plan.nearest(avenue.all_needs(), cycle, wishes)
}

fn portion(cycle: Cycle, load: F64, total: F64) -> Int {
  if total == 0.0 { return 0 }
  (F64(cycle) * load / total).round().to_int() else panic("a load is finite")
}
