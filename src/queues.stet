// Watches the queues during a run, and draws them.
import unicode
import ./avenue { Avenue, time_text }
import ./compass { Heading }
import ./ratios { rounded_ratio }
import ./road { Road, Shape, Stretch, Way, parts_per_vehicle, vehicle_millimeters, way_index }
import ./traffic { Traffic }

const max_columns = 60
const columns_per_label = 10
const backed_up_mark = "X"

// The scale is fixed, so that the charts of two runs can be compared.
const bars: [(Int, Str)] = [
  (0, " "),
  (15, "▁"),
  (30, "▂"),
  (50, "▃"),
  (80, "▄"),
  (120, "▅"),
  (200, "▆"),
  (400, "▇"),
]

const tallest_bar = "█"

// The worst that happened on one approach, in one column of the chart.
data Sample { meters: Int = 0, seconds_backed_up: Int = 0 }

pub type Survey { minutes_per_column: Int, by_way: List<List<Sample>> }

pub fn Survey.new(road: Road) -> Survey {
  minutes = (road.end() - road.start()).ceil_div(60)
  minutes_per_column = minutes.ceil_div(max_columns)
  row = List.filled(minutes.ceil_div(minutes_per_column), Sample {})
  Survey { minutes_per_column, by_way: List.filled(road.ways.size, row) }
}

pub fn Survey.record(edit self, road: Road, second: Size, traffic: Traffic) {
  column = second / (60 * @minutes_per_column)
  for i, way in road.ways {
    edit sample = @by_way[i][column]
    cells = queued_cells(way, traffic.standing)
    sample.meters = max(sample.meters, queue_meters(way, cells, traffic.waiting[i]))
    if cells == way.length() and not way.is_entrance { sample.seconds_backed_up += 1 }
  }
}

pub fn Survey.longest_meters(self, way: Size) -> Int {
  @by_way[way].map(sample => sample.meters).max() else panic("a run lasts at least a minute")
}

// For how long this approach's queue reached the previous intersection.
pub fn Survey.seconds_backed_up(self, way: Size) -> Int {
  @by_way[way].sum(sample => sample.seconds_backed_up)
}

// Counts from the stop line to the back of the queue, whose front may already be moving.
fn queued_cells(way: Way, standing: [Size]) -> Int {
  in_trunk = reach(way.trunk, standing)
  if in_trunk > 0 { return way.length() - way.trunk.size() + in_trunk }
  if is_queued(way.trunk.shape, standing[way.fork..way.fork + 3].sum()) {
    return way.length() - way.trunk.size()
  }

  var longest = 0
  for bay in way.bays { longest = max(longest, reach(bay.cells, standing)) }
  longest
}

fn reach(stretch: Stretch, standing: [Size]) -> Int {
  back =
    standing[stretch.first..=stretch.last].find_where(amount => is_queued(stretch.shape, amount))
  stretch.size() - (back else stretch.size())
}

// How full a cell is can't tell this: slow traffic fills over half of one as it flows freely, and a
// queue that crawls may fill less. The margin leaves out the faint ripples that a start sends back.
fn is_queued(shape: Shape, standing: Size) -> Bool { 10 * standing > shape.holds }

// Traffic that's waiting to enter adds just its own length, since the road ahead may be flowing.
fn queue_meters(way: Way, cells: Int, waiting: Size) -> Int {
  outside = waiting * vehicle_millimeters / (parts_per_vehicle * way.lanes)
  rounded_ratio(cells * way.cell_millimeters + outside, 1000)
}

pub fn Survey.chart(self, avenue: Avenue, road: Road) -> Text {
  var rows = List<List<Text>>()
  for heading in Heading.all {
    // The rows are in the order that traffic meets them, so a queue backs up toward the top.
    var ways = road.ways.filter(way => way.heading == heading and way.has_traffic())
    if heading is :westbound { ways.reverse() }
    if ways.is_empty() { continue }
    rows.push([])
    rows.push([heading.name, @time_axis(road)])
    for way in ways {
      marks = @by_way[way_index(way.intersection, heading)].map(mark).join("")
      rows.push(["  {avenue.intersections[way.intersection].name}", "|{marks}|"])
    }
  }

  scale = bars[1..].map(((meters, bar)) => "{bar} {meters}").join("  ")
  """
    QUEUES
    Each column shows the longest queue in {@minutes_per_column.with_noun("minute", "minutes")}.
    Up to {scale} meters, and {tallest_bar} is longer.
    {backed_up_mark} means that it backed up into the previous intersection.
    {unicode.format_table(rows, [])}
    """
}

fn Survey.time_axis(self, road: Road) -> Text {
  var axis = " "
  for column in 0..@by_way[0].size by columns_per_label {
    axis += time_text(road.start() + 60 * @minutes_per_column * column).pad_end(columns_per_label)
  }

  axis.trim_end()
}

fn mark(sample: Sample) -> Str {
  if sample.seconds_backed_up > 0 { return backed_up_mark }
  (_, bar) = bars.first_where(((meters, _)) => sample.meters <= meters) else return tallest_bar
  bar
}
