// Facts about products, shifts and lengths that the other proofs share. None of this is compiled.

// Whether a vector in the plane is no longer than that.
pub spec fn is_no_longer(x: Int, y: Int, length: Int) -> Bool {
  length >= 0 and x * x + y * y <= length * length
}

pub proof fn root_is_bounded(a: Int, most: Int) {
  require most >= 0, a * a <= most * most
  claim -most <= a <= most
}

pub proof fn product_is_bounded(a: Int, most_a: Int, b: Int, most_b: Int) {
  require -most_a <= a <= most_a, -most_b <= b <= most_b
  claim -(most_a * most_b) <= a * b <= most_a * most_b
}

pub proof fn factor_cancels(a: Int, b: Int, factor: Int) {
  require factor > 0, a * factor <= b * factor
  claim a <= b
}

pub proof fn shift_rounds_down(a: Int, shift: Int) {
  require 0 <= shift < 63
  claim (a >> shift) * (1 << shift) <= a < ((a >> shift) + 1) * (1 << shift)
}

pub proof fn shift_keeps_order(a: Int, b: Int, shift: Int) {
  require 0 <= shift < 63, a <= b
  claim a >> shift <= b >> shift
}

// These two are about a list that holds a table, a row after another.
pub proof fn row_is_inside(row: Int, rows: Int, width: Int) {
  require 0 <= row < rows, width >= 0
  claim 0 <= row * width and row * width + width <= rows * width

  mul_monotonic(row + 1, rows, width)
}

pub proof fn rows_are_apart(row: Int, other: Int, width: Int) {
  require width >= 0
  claim row == other or row * width + width <= other * width or other * width + width <= row * width

  if row < other { mul_monotonic(row + 1, other, width) }
  if other < row { mul_monotonic(other + 1, row, width) }
}
