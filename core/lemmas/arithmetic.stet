// Facts about products, shifts and lengths that the other proofs share. None of this is compiled.

// Whether a vector in the plane is no longer than that.
pub spec fn is_no_longer(x: Int, y: Int, length: Int) -> Bool {
  length >= 0 and x * x + y * y <= length * length
}

pub proof fn root_is_bounded(a: Int, most: Int) {
  require most >= 0, a * a <= most * most
  claim -most <= a <= most
}

pub proof fn product_is_bounded(a: Int, most_a: Int, b: Int, most_b: Int) {
  require -most_a <= a <= most_a, -most_b <= b <= most_b
  claim -(most_a * most_b) <= a * b <= most_a * most_b
}

pub proof fn factor_cancels(a: Int, b: Int, factor: Int) {
  require factor > 0, a * factor <= b * factor
  claim a <= b
}

pub proof fn shift_rounds_down(a: Int, shift: Int) {
  require 0 <= shift < 63
  claim (a >> shift) * (1 << shift) <= a < ((a >> shift) + 1) * (1 << shift)
}

// These two are about a list that holds a table, a row after another.
pub proof fn row_is_inside(row: Int, rows: Int, width: Int) {
  require 0 <= row < rows, width >= 0
  claim 0 <= row * width and row * width + width <= rows * width
}

pub proof fn rows_are_apart(row: Int, other: Int, width: Int) {
  require width >= 0
  claim row == other or row * width + width <= other * width or other * width + width <= row * width
}

// This is the Cauchy-Schwarz inequality.
pub proof fn dot_is_bounded(a: Int, b: Int, most_ab: Int, c: Int, d: Int, most_cd: Int) {
  require is_no_longer(a, b, most_ab), is_no_longer(c, d, most_cd)
  claim -(most_ab * most_cd) <= a * c + b * d <= most_ab * most_cd

  product_grows(a * a + b * b, c * c + d * d, most_ab * most_ab, most_cd * most_cd)
  prove (a * d - b * c) * (a * d - b * c) >= 0
  root_is_bounded(a * c + b * d, most_ab * most_cd)
}

// This is the triangle inequality.
pub proof fn lengths_add_up(a: Int, b: Int, most_ab: Int, c: Int, d: Int, most_cd: Int) {
  require is_no_longer(a, b, most_ab), is_no_longer(c, d, most_cd)
  claim is_no_longer(a + c, b + d, most_ab + most_cd)

  dot_is_bounded(a, b, most_ab, c, d, most_cd)
}

pub proof fn length_scales(x: Int, y: Int, length: Int, factor: Int) {
  require factor > 0
  claim is_no_longer(x * factor, y * factor, length * factor) == is_no_longer(x, y, length)
}

// A vector whose sides are no longer than another's is no longer than that one.
pub proof fn length_is_bounded(x: Int, y: Int, most_x: Int, most_y: Int, length: Int, longer: Int) {
  require -most_x <= x <= most_x, -most_y <= y <= most_y
  require is_no_longer(most_x, most_y, length), length <= longer
  claim is_no_longer(x, y, longer)
}

pub proof fn sides_are_bounded(x: Int, y: Int, length: Int) {
  require is_no_longer(x, y, length)
  claim -length <= x <= length and -length <= y <= length
}

// Whether a number is within 1.1 of the one that's `done` out of `whole` of the way between two.
pub spec fn is_near_line(place: Int, from: Int, to: Int, done: Int, whole: Int) -> Bool {
  -11 * whole <= 10 * ((place - from) * whole - (to - from) * done) <= 11 * whole
}
