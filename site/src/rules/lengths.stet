// Lemmas about the length of a move of x across and y down, once it's cut into whole centimeters.

pub spec fn is_no_longer(x: Int, y: Int, length: Int) -> Bool { x * x + y * y <= length * length }

proof fn squares_keep_order(a: Int, b: Int) {
  require a.abs() <= b.abs()
  claim a * a <= b * b
}

proof fn rounding_shortens(x: Int, whole: Int) {
  require whole > 0
  claim (x / whole * whole) * (x / whole * whole) <= x * x
}

// A share of a move is no longer than that share of its length.
pub proof fn share_is_short(x: Int, y: Int, length: Int, part: Int, whole: Int, limit: Int) {
  require is_no_longer(x, y, length) and whole > 0 and 0 <= length * part <= limit * whole
  claim is_no_longer(x * part / whole, y * part / whole, limit)

  rounding_shortens(x * part, whole)
  rounding_shortens(y * part, whole)
  squares_keep_order(length * part, limit * whole)
}

// Each of the `whole` pieces of a move is at most one more than an even share.
pub proof fn pieces_are_even(x: Int, part: Int, whole: Int) {
  require whole > 0 and part > 0
  claim (x * part / whole - x * (part - 1) / whole).abs() <= (x / whole).abs() + 1
}

// One more across and one more down add at most two to a length.
pub proof fn rounding_adds_little(x: Int, y: Int, length: Int, rough_x: Int, rough_y: Int) {
  require is_no_longer(x, y, length) and length >= 0
  require rough_x.abs() <= x.abs() + 1 and rough_y.abs() <= y.abs() + 1
  claim is_no_longer(rough_x, rough_y, length + 2)

  prove x.abs() <= length and y.abs() <= length
}
