import ./rows { same }
import ./traffic

fn by_turn(parts: [Row; 3]) -> [Size; 3] { [parts[0][0], parts[1][0], parts[2][0]] }

test "a row is split as in the plain run" (amount: u16, left: Share, right: Share) {
  forking = amount / 2  // A second's flow has 15 bits.
  plain = traffic.split(forking, left, right)
  expect by_turn(Shares { left, right }.split(same(forking))) == plain

  fractions = Fractions { left: fraction_of(left), right: fraction_of(right) }
  if left < whole_share and right < whole_share {
    expect by_turn(fractions.split(same(forking))) == plain
  }
}
