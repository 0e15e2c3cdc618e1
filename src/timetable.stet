// The greens of every intersection, from west to east. The plain run and the report only take
// timings in this form, and every Timetable is safe, whoever wrote it.
import ./avenue { Avenue }
import ./greens { Greens }
import ./plan { Plan }
import ./timing { Cycle }

pub type Timetable { pub readonly cycle: Cycle, pub readonly sites: List<Greens> }
  claim every site in @sites { site.cycle == @cycle and site.is_safe() }

// Whether it's safe by the office's own crossing times, clearance and minimum green.
pub spec fn Timetable.is_for(self, avenue: Avenue) -> Bool {
  @sites.size == avenue.intersections.size
    and every i, site in @sites { avenue.asks_for(i, site.needs) }
}

pub fn Timetable.new(cycle: Cycle, sites: [Greens]) -> Timetable {
  proved require every site in sites { site.cycle == cycle and site.is_safe() }
  claim result.cycle == cycle and result.sites == sites

  Timetable { cycle, sites: copy sites }
}

pub fn Timetable.of(plan: Plan) -> Timetable {
  claim result.cycle == plan.cycle and result.sites.size == plan.timings.size
  claim every i, site in result.sites { site.shows(plan.timings[i]) }

  sites = plan.timings.map(timing => Greens.of(timing))
  prove every i, site in sites { site.is_safe() } by {
    greens.a_timing_is_safe(site, plan.timings[i])
  }

  Timetable { cycle: plan.cycle, sites }
}
