// A row has one number for each of 32 plans, and each operation here is one SIMD instruction.
//
// The wrapping operators keep overflow tests out of the vector code. They never wrap, except where
// a comment says so: a cell never holds more than its Shape's u16, no more is taken from a cell
// than it holds, and a span is short enough that its full flow fits in a u16. README.md says
// how much of that is proved.
import masks
import ./avenue { PerHour, TimeOfDay }
import ./flow { space }
import ./lane { loose_space }
import ./road { Shape, Share, whole_share }

pub const width = 32

pub type Lane = Int where 0 <= it < width
pub type Row = [u16; width]
pub type WideRow = [u32; width]
pub type TotalRow = [Int; width]

// A WideRow can add up a whole day's arrivals at one entrance, or its flow through one cell.
pub proof fn a_day_fits(seconds: TimeOfDay, arriving: PerHour, shape: Shape) {
  claim seconds * max(arriving, shape.passes) <= u32.max_value()
}

pub const zeros: Row = [0; width]

pub inline fn same(value: u16) -> Row { [value; width] }

pub inline fn plus(a: Row, b: Row) -> Row {
  claim every k: Lane { result[k] == a[k] +% b[k] }

  var result = zeros
  for k in 0..width { result[k] = a[k] +% b[k] }
  result
}

pub inline fn minus(a: Row, b: Row) -> Row {
  claim every k: Lane { result[k] == a[k] -% b[k] }

  var result = zeros
  for k in 0..width { result[k] = a[k] -% b[k] }
  result
}

// By how much `a` is over `b`, if it is.
pub inline fn excess(a: Row, b: Row) -> Row {
  claim every k: Lane { result[k] == max(Int(a[k]) - b[k], 0) }

  var result = zeros
  for k in 0..width { result[k] = a[k].saturating_sub(b[k]) }
  result
}

pub inline fn lower(a: Row, b: Row) -> Row {
  claim every k: Lane { result[k] == min(a[k], b[k]) }

  var result = zeros
  for k in 0..width { result[k] = min(a[k], b[k]) }
  result
}

pub inline fn higher(a: Row, b: Row) -> Row {
  claim every k: Lane { result[k] == max(a[k], b[k]) }

  var result = zeros
  for k in 0..width { result[k] = max(a[k], b[k]) }
  result
}

pub inline fn any_over(a: Row, b: Row) -> Bool {
  claim result == any k in 0..width { a[k] > b[k] }

  masks.bitmask_x32(k => a[k] > b[k]) != 0
}

pub inline fn wide_plus(total: WideRow, row: Row) -> WideRow {
  var result = total
  for k in 0..width { result[k] = total[k] +% u32(row[k]) }
  result
}

// Multiplies by a fraction out of 65,536.
pub inline fn scaled(row: Row, fraction: u16) -> Row {
  claim every k: Lane { result[k] == Int(row[k]) * fraction / 65_536 }

  var result = zeros
  for k in 0..width { result[k] = u16.wrap((u32(row[k]) * u32(fraction)) >> 16) }
  result
}

// A Share has 15 bits, so the amount is doubled. It's at most one second's flow, so that fits.
pub inline fn share_of(amount: Row, share: Share) -> Row {
  claim every k: Lane {
    if amount[k] < whole_share { result[k] == Int(amount[k]) * share / whole_share }
  }

  scaled(plus(amount, amount), share)
}

// How much may enter a cell in one second.
pub inline fn room(shape: Shape, held: Row) -> Row {
  claim every k: Lane {
    if held[k] <= shape.holds { result[k] == space(shape, held[k]) }
  }

  lower(room_within(shape, held), same(shape.passes))
}

// Does for `room` between two cells of a stretch, where no move can be over `passes` anyway. A cell
// only gets more than that by being held back, and that leaves the next one too full to take it.
pub inline fn room_within(shape: Shape, held: Row) -> Row {
  claim every k: Lane {
    if held[k] <= shape.holds { result[k] == loose_space(shape, held[k]) }
  }

  scaled(minus(same(shape.holds), held), shape.wave)
}
