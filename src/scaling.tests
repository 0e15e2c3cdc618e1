// Scales `START-END`, and writes what it comes to as a report would.
fn scaled(start: Int, end: Int, from: Cycle, to: Cycle) -> Text {
  seconds = if start < end { end - start } else { end + from - start }
  green = scale_green(Green { start, seconds }, from, to)
  if green.seconds == 0 { "-" } else { "{green.start}-{green.end(to)}" }
}

test "each end goes to the nearest second, and halves go up" {
  expect scaled(12, 50, 100, 130) == "16-65"
  expect scaled(70, 20, 100, 130) == "91-26"
  expect scaled(31, 61, 62, 93) == "47-92"  // 46.5 and 91.5
  expect scaled(1, 2, 3, 4) == "1-3"
}

test "a start that comes to the cycle is 0, and an end that comes to 0 is the cycle" {
  expect scaled(199, 15, 200, 80) == "0-6"
  expect scaled(130, 1, 200, 80) == "52-80"
}

test "ends that meet are the whole cycle or no time, by how long the green was" {
  for (start, end) in [(151, 150), (0, 200), (1, 199)] {
    expect scaled(start, end, 200, 80) == "0-80"
  }

  for (start, end) in [(150, 151), (199, 1), (0, 1), (199, 200)] {
    expect scaled(start, end, 200, 80) == "-"
  }

  expect scaled(0, 1, 1, 600) == "0-600"
  expect scaled(299, 300, 600, 1) == "0-1" and scaled(300, 299, 600, 1) == "-"
}

test "a dash stays a dash" (from: Cycle, to: Cycle) {
  expect scale_green(never_green, from, to).seconds == 0
}

// The office's rule, worked out as it would be by hand.
fn by_hand(start: Int, end: Int, from: Cycle, to: Cycle) -> Text {
  first = (F64(start * to) / F64(from) + 0.5).floor().to_int() else panic("it's small")
  last = (F64(end * to) / F64(from) + 0.5).floor().to_int() else panic("it's small")
  length = if start < end { last - first } else { to - first + last }
  if length == 0 { return "-" }
  if length == to { return "0-{to}" }
  "{if first == to { 0 } else { first }}-{if last == 0 { to } else { last }}"
}

test "every green of a short cycle is scaled as it would be by hand" {
  for from in 1..=16 {
    for to in [1, 2, 3, 4, 7, 10, 15, 16, 24, 599, 600] {
      for start in 0..from {
        for end in 1..=from {
          if start != end {
            expect scaled(start, end, from, to) == by_hand(start, end, from, to)
          }
        }
      }
    }
  }
}
