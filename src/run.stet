// Timings, with what the plain run found that they do to the traffic.
import ./queues { Survey }
import ./road { Road }
import ./timetable { Timetable }
import ./traffic { Traffic }

pub type Run {
  pub readonly timetable: Timetable,
  pub readonly outcome: Traffic,
  pub readonly survey: Survey,
  pub readonly delay: Int,
}
  claim @delay == @outcome.delay()

pub fn Run.of(road: Road, timetable: Timetable) -> Run {
  var survey = Survey.new(road)
  outcome = traffic.run(road, timetable, (second, now) => survey.record(road, second, now))
  Run { timetable, outcome, survey, delay: outcome.delay() }
}
