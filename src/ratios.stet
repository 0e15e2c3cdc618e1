// Arithmetic on whole numbers.

// Divides to the nearest whole number, with halves going up. Neither number may be negative.
pub fn rounded_ratio(a: Int, b: Int) -> Int { (a + b / 2) / b }
