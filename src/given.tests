import random
import ./reader
import ./report
import ./samples { mill_and_oak, typed_timings }

fn read(text: Str) -> Timetable { read_timetable(text, reader.read_avenue(mill_and_oak)) }

fn refusals(text: Str) -> List<Text> {
  _ = read(text) catch Refusal(refusal) {
    return refusal.mistakes.map(each => "{each.line}: {each.message}")
  }

  []
}

fn refusals_with(was: Str, now: Str) -> List<Text> { refusals(typed_timings.replace(was, now)) }

test "each green goes to its own signal, and may run past the cycle's end" {
  timetable = read(typed_timings)
  expect timetable.cycle == 100
  expect signals.map(signal => timetable.sites[1].green(signal).start)
    == [0, 70, 82, 70, 24, 70, 24, 70, 50, 0, 50, 34, 0, 0, 0, 34]
  expect signals.map(signal => timetable.sites[1].green(signal).seconds)
    == [0, 50, 38, 8, 6, 60, 6, 50, 16, 0, 16, 12, 0, 0, 0, 12]
}

test "spacing is free, and other text is ignored" {
  for text in [
    typed_timings.replace(" ", " \t ").replace("\n", " \r\n "),
    typed_timings.replace("70-80 (10)", "70-80(10)").replace("100 s.", "100s"),
    typed_timings.replace("70-80 (10)", "70 - 80 ( 10 )"),
    typed_timings.replace("100 s.", "100 seconds\n\nTIMINGS\nOak eastbound 1-2"),
    typed_timings.replace("Read", "OLD TIMINGS\nTIMINGS below\nIntersection"),
    typed_timings.trim(),
    "\u{feff}{typed_timings.cut_text("\n\n").1 else ""}",
    "{typed_timings} \nTIMINGS\nAll the lights share a cycle of 5 s",
  ] {
    expect read(text) == read(typed_timings)
  }
}

test "the section's own lines have to be there" {
  expect refusals("") == ["1: no line is just `TIMINGS`"]
  cycle = "after `TIMINGS`, write `All the lights share a cycle of N s`, with N from 1 to 600"
  expect refusals("TIMINGS\n") == ["1: {cycle}"]
  for wrong in ["0 s", "601 s", "-100 s", "100", "100.5 s", "99999999999999999999 s"] {
    expect refusals_with("100 s.", wrong) == ["4: {cycle}"]
  }

  expect refusals_with("TIMINGS\n", "TIMINGS\n\n") == ["4: {cycle}"]
  expect refusals_with("Intersection", "Junction")
    == ["4: no line after this one begins `Intersection`"]
}

test "the rows are the avenue's, all of them and in order" {
  oak: List<Text> = ["10: expected a row for Oak that begins `Oak eastbound`"]
  for wrong in ["Elm east", "Oak Street east", "east", "Oak west", "\nOak east"] {
    expect refusals_with("Oak east", wrong) == oak
  }

  last = "  southbound - - - west side 34-46\n"
  expect refusals_with(last, "") == ["12: expected a row for Oak that begins `southbound`"]
  expect refusals(typed_timings + last)
    == ["14: the avenue has no more intersections, so expected a blank line"]
  expect refusals_with("west side 34", "east side 34")
    == ["13: expected `west side` after three greens"]
  expect refusals_with("- - -", "- - - -") == ["13: expected `west side` after three greens"]
  expect refusals_with("70-78", "70-78 ok") == ["10: expected nothing after the crosswalk's green"]
}

test "a green is a dash or two seconds of the cycle, and its length has to agree" {
  green = "9: southbound through"
  for wrong in [
    "70", "70-", "-70-80", "+70-80", "70-80s", "70-80 (10", "70-80 ()", "70-80-", "--",
  ] {
    expect refusals_with("70-80 (10)", wrong)
      == ["{green}: write `-`, `START-END` or `START-END (LENGTH)`"]
  }

  for wrong in ["100-80", "70-0", "70-101", "70-70", "0-0"] {
    expect refusals_with("70-80 (10)", wrong)
      == ["{green}: START has to be from 0 to 99, and END a different second from 1 to 100"]
  }

  expect refusals_with("(10)", "(12)") == ["{green}: 70-80 lasts 10 s, and not 12"]
}

test "every fault is listed, unless there's another mistake" {
  unsafe = typed_timings.replace("east side 84-96", "east side 84-95").replace("50-66 -", "49-52 -")
  expect refusals(unsafe) == [
    "8: Mill Street: the east side crosswalk gets 11 s, but its crossing time is 12 s",
    "12: Oak: northbound left gets 3 s, but min-green is 5 s",
    "12: Oak: northbound left and the west side crosswalk are 3 s apart, but the clearance is 4 s",
  ]
  expect refusals(unsafe.replace("side 34-46", "side"))
    == ["12: the east side crosswalk: write `-`, `START-END` or `START-END (LENGTH)`"]
}

// A signal that's never green has a start too, but it means nothing.
fn real_greens(timetable: Timetable) -> List<Green?> {
  timetable.sites.flat_map(site => {
    signals.map(signal => if site.green(signal).seconds > 0 { site.green(signal) } else { none })
  })
}

test "printed timings read back as they were, whatever the names" (seed: u32, name: Text) {
  var rng = random.new(seed), avenue = samples.uneven_avenue(edit rng)
  names = [name, "TIMINGS", "A eastbound 0-5 -", "Bell\u{7}", "\u{200e}", "a \u{200f} \u{202e}b"]
  for edit site in avenue.intersections {
    site.name = names[rng.below(names.size)].words().list().join(" ")
  }

  timetable = Timetable.of(samples.random_plan(edit rng, avenue))
  read_back = read_timetable(report.timings(avenue, timetable), avenue)
  expect read_back.cycle == timetable.cycle and real_greens(read_back) == real_greens(timetable)
}

test "damaged timings are read or refused, with no panic" (at: u16, count: u8, put: Text) {
  start = at % typed_timings.size
  end = min(start + count % 8, typed_timings.size)
  _ = refusals("{typed_timings[..start]}{put}{typed_timings[end..]}")
}
