// Divides what enters a fork among its turns, under 32 plans.
import ./road { Share, Way, whole_share }
import ./rows { Row, minus, scaled, share_of }

// As on a Way, the right turn's share is of what doesn't turn left.
pub data Shares { left: Share, right: Share }

pub fn Shares.of(way: Way) -> Shares { Shares { left: way.left_share, right: way.right_share } }

// Returns what takes each turn.
pub inline fn Shares.split(self, forking: Row) -> [Row; 3] {
  split_by(forking, amount => share_of(amount, @left), amount => share_of(amount, @right))
}

// A copy of the shares, out of 65,536, that's kept for speed. Each link splits its traffic twice a
// second, and `share_of` has to double each row, so with Shares a search takes 2 percent longer.
// Doubling the shares as they're used still costs 1 percent.
//
// A whole share doesn't fit, and is kept as 0, so its traffic seems to go straight on. Nothing uses
// those two parts, since such a link has no through bay to run, and such a turn is never counted.
pub type Fractions { left: u16, right: u16 }

pub fn Fractions.of(way: Way) -> Fractions {
  Fractions { left: fraction_of(way.left_share), right: fraction_of(way.right_share) }
}

fn fraction_of(share: Share) -> u16 {
  if share == whole_share { 0 } else { 2 * share }
}

pub inline fn Fractions.split(self, forking: Row) -> [Row; 3] {
  split_by(forking, amount => scaled(amount, @left), amount => scaled(amount, @right))
}

inline fn split_by(forking: Row, left_of: fn(Row) -> Row, right_of: fn(Row) -> Row) -> [Row; 3] {
  left = left_of(forking)
  not_left = minus(forking, left)
  right = right_of(not_left)
  [left, minus(not_left, right), right]
}
