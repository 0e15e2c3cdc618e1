// Reads an avenue's description. README.md has the format.
import ./avenue { Approach, Avenue, Intersection, Settings, TimeOfDay }
import ./compass { Heading }
import ./timing { max_cycle }

// A cell's contents have to fit in 16 bits, and a cell grows with both of these.
const max_lanes_times_speed = 360
const default_bay_meters = 40

pub data Mistake { line: Int, message: Text }

// A line that isn't blank. Its first word is the keyword.
type Line { number: Int, keyword: Str, words: List<Str> }

pub fn read_avenue(text: Str) -> Avenue {
  lines = split_lines(text)
  starts = intersection_starts(lines)
  first = starts.first() else fail Mistake { line: 1, message: "the avenue has no intersections" }
  (settings, times) = read_header(lines[..first])
  if times.is_empty() {
    fail lines[first].mistake("`times` has to come before the intersections")
  }

  var result = Avenue { settings, times, intersections: [], blocks: [] }
  for i, start in starts {
    end = starts.get(i + 1) else lines.size
    add_intersection(edit result, lines[start..end], end == lines.size)
  }

  result
}

// Returns the number of the line at which an intersection begins, in a description that was read.
pub fn intersection_line(text: Str, intersection: Size) -> Int {
  lines = split_lines(text)
  lines[intersection_starts(lines)[intersection]].number
}

fn intersection_starts(lines: [Line]) -> List<Size> {
  var starts = List<Size>()
  for i, line in lines {
    if line.keyword == "intersection" { starts.push(i) }
  }

  starts
}

fn split_lines(text: Str) -> List<Line> {
  var lines = List<Line>()
  for index, line in text.trim_prefix("\u{feff}").lines() {
    words = line.cut('#').0.words().list()
    if words.first() is some(keyword) {
      lines.push(Line { number: index + 1, keyword, words: copy words[1..] })
    }
  }

  lines
}

fn Line.mistake(self, message: Str) -> Mistake { Mistake { line: @number, message } }

// Reads the word at this position as a number in a range.
fn Line.number_at(self, at: Size, what: Str, low: Int, high: Int) -> Int {
  claim if succeeds { low <= result <= high }

  if @words.get(at) is some(word) and word.to_int() is some(n) and low <= n <= high { return n }
  fail @mistake("{what} has to be a whole number from {low} to {high}")
}

fn Line.only_number(self, low: Int, high: Int) -> Int {
  if @words.size > 1 { fail @mistake("`{@keyword}` takes just one number") }
  @number_at(0, "`{@keyword}`", low, high)
}

fn refuse_repeats(lines: [Line]) {
  var seen = Set<Text>()
  for line in lines {
    if seen.has(line.keyword) { fail line.mistake("`{line.keyword}` is given twice") }
    seen.add(line.keyword)
  }
}

fn read_header(lines: [Line]) -> (Settings, List<TimeOfDay>) {
  refuse_repeats(lines)
  var settings = Settings {}, times = List<TimeOfDay>()
  for line in lines {
    match line.keyword {
      "speed" => settings.speed = line.only_number(20, 120)
      "lanes" => settings.lanes = line.only_number(1, 8)
      "saturation" => settings.saturation = line.only_number(600, 2400)
      "clearance" => settings.clearance = line.only_number(1, max_cycle)
      "min-green" => settings.min_green = line.only_number(1, max_cycle)
      "cycle" => {
        if line.words.size != 2 { fail line.mistake("write `cycle SHORTEST LONGEST`") }
        settings.shortest_cycle = line.number_at(0, "the shortest cycle", 1, max_cycle)
        settings.longest_cycle =
          line.number_at(1, "the longest cycle", settings.shortest_cycle, max_cycle)
      }
      "times" => times = read_times(line)
      else => fail line.mistake("`{line.keyword}` isn't a setting")
    }
  }

  (settings, times)
}

fn read_times(line: Line) -> List<TimeOfDay> {
  if line.words.size < 2 {
    fail line.mistake("`times` needs at least a start and an end")
  }

  var times = List<TimeOfDay>()
  for word in line.words {
    time =
      avenue.parse_time(word) else fail line.mistake("`{word}` isn't a time from 0:00 to 24:00")
    if times.last() is some(previous) and time <= previous {
      fail line.mistake("{word} isn't later than the time before it")
    }

    times.push(time)
  }

  times
}

// The lines run from `intersection` up to the next one, so they include the block that follows.
fn add_intersection(edit result: Avenue, lines: [Line], is_last: Bool) {
  head = lines[0]
  if head.words.is_empty() { fail head.mistake("the intersection needs a name") }
  refuse_repeats(lines)
  for line in lines[1..] {
    if line.keyword is not "crossing" | "block" and Heading.from_name(line.keyword) is none {
      fail line.mistake("`{line.keyword}` isn't part of an intersection")
    }

    if line.keyword == "block" and is_last { fail line.mistake("no intersection ends this block") }
  }

  if not is_last {
    result.blocks.push(required(lines, "block").only_number(30, 100_000))
  }

  crossing = required(lines, "crossing")
  if crossing.words is not ["avenue", _, "street", _] {
    fail crossing.mistake("write `crossing avenue SECONDS street SECONDS`")
  }

  index = result.intersections.size
  result.intersections.push(Intersection {
    name: head.words.join(" "),
    to_cross_avenue: crossing.number_at(1, "a crossing time", 1, max_cycle),
    to_cross_street: crossing.number_at(3, "a crossing time", 1, max_cycle),
    approaches: Heading.all.map(heading => {
      read_approach(required(lines, heading.name), result, index, heading)
    }),
  })
}

fn required(lines: [Line], keyword: Str) -> read Line {
  lines.first_where(line => line.keyword == keyword)
    else fail lines[0].mistake("this intersection has no `{keyword}` line")
}

fn read_approach(line: Line, so_far: Avenue, index: Size, heading: Heading) -> Approach {
  block = so_far.block_behind(index, heading)
  periods = so_far.times.size - 1
  var approach = Approach {
    lanes: if heading.is_on_avenue() { so_far.settings.lanes } else { 1 },
    bay_meters: default_bay_meters,
    shares: [0; 3],
    arrivals: [],
  }

  if line.words is ["none"] {
    if block is not none {
      fail line.mistake("a block leads here, so it can't be `none`")
    }

    return Approach { ..approach, lanes: 1, arrivals: List.filled(periods, 0) }
  }

  options_end = line.words.find_where(word => word == "arrivals") else line.words.size
  var left = 0, right = 0
  for at in 0..options_end by 2 {
    option = line.words[at]
    if line.words[..at].has(option) { fail line.mistake("`{option}` is given twice") }
    match option {
      "left" => left = line.number_at(at + 1, "`left`", 0, 100)
      "right" => right = line.number_at(at + 1, "`right`", 0, 100)
      "lanes" => approach.lanes = line.number_at(at + 1, "`lanes`", 1, 8)
      "bay" => approach.bay_meters = line.number_at(at + 1, "`bay`", 1, block else 100_000)
      else =>
        fail line.mistake("expected left, right, lanes, bay or arrivals, but found `{option}`")
    }
  }

  if left + right > 100 {
    fail line.mistake("more than 100 percent of the traffic turns")
  }

  approach.shares = [left, 100 - left - right, right]
  if approach.lanes * so_far.settings.speed > max_lanes_times_speed {
    fail line.mistake("the lanes times the speed can't be over {max_lanes_times_speed}")
  }

  if block is none {
    if line.words.size != options_end + 1 + periods {
      fail line.mistake(
        "traffic enters here, so end the line with `arrivals` and {periods.with_noun("number", "numbers")}, one for each period"
      )
    }

    for at in options_end + 1..line.words.size {
      approach.arrivals.push(line.number_at(at, "an hourly rate", 0, 40_000))
    }
  } else if options_end < line.words.size {
    fail line.mistake("this traffic comes from the previous intersection, so it has no `arrivals`")
  }

  approach
}
