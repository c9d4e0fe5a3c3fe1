// Why a spot that the ball comes within reach of is always in the strip.

part of lineup

const unit = 1 << bearing_bits

// Whether that's the way that a course goes, but for rounding, and about a `unit` long at most.
spec fn is_direction(x: Int, y: Int, course: Course) -> Bool {
  is_no_longer(x, y, unit + 2)
    and -2 * fine <= x * course.y - y * course.x <= 2 * fine
    and x * course.x + y * course.y >= 0
}

pub spec fn Strip.is_for(self, course: Course, lattice: Lattice, reach: Reach) -> Bool {
  opaque
  course.is_steady()
    and self == Strip.toward(direction_of(course).0, direction_of(course).1, course, lattice, reach)
}

// Whether that's `speed * unit / size`, rounded either way but not past zero.
spec fn is_scaled(scaled: Int, speed: Int, size: Int) -> Bool {
  -size <= scaled * size - speed * unit <= size
    and (if speed >= 0 { scaled >= 0 } else { scaled <= 0 })
}

proof fn quotient_is_bearing(speed: Int, size: Int) {
  spec scaled = speed * unit / size

  require size > 0, -size <= speed <= size

  claim -unit <= scaled <= unit and is_scaled(scaled, speed, size)
}

proof fn scaled_speed_is_direction(x: Int, y: Int, course: Course, size: Int) {
  spec (off_x, off_y) = (x * size - course.x * unit, y * size - course.y * unit)

  require size > 0, is_no_longer(course.x, course.y, size)
  require is_scaled(x, course.x, size), is_scaled(y, course.y, size)

  claim is_direction(x, y, course)

  length_scales(course.x, course.y, size, unit)
  prove size * size >= 0
  length_is_bounded(off_x, off_y, size, size, 2 * size, 2 * size)
  lengths_add_up(course.x * unit, course.y * unit, size * unit, off_x, off_y, 2 * size)
  length_scales(x, y, unit + 2, size)
  product_is_bounded(off_x, size, course.y, fine)
  product_is_bounded(off_y, size, course.x, fine)
  factor_cancels(x * course.y - y * course.x, 2 * fine, size)
  factor_cancels(-2 * fine, x * course.y - y * course.x, size)
  prove x * course.x >= 0 and y * course.y >= 0
}

// On the finer axis, a gauge drops some bits of its direction.
proof fn side_reads_closely(way: Int, steps: i16, shift: Int, finer_by: Int) {
  spec error = way * (steps * (1 << (shift - finer_by))) - steps * (way >> finer_by) * (1 << shift)

  require 0 <= finer_by <= shift <= 16

  claim -32768 * (1 << shift) <= error <= 32768 * (1 << shift)
  claim if finer_by == 0 { error == 0 }

  (step, parts) = (1 << (shift - finer_by), 1 << finer_by)
  prove 1 << shift == step * parts
  shift_rounds_down(way, finer_by)
  product_is_bounded(steps, 32768, way - (way >> finer_by) * parts, parts)
  product_is_bounded(steps * (way - (way >> finer_by) * parts), 32768 * parts, step, step)
  multiply_both_sides(1 << shift, step * parts, steps * (way >> finer_by))
}

// What a gauge reads, before it wraps and without its margin.
spec fn reading_of(x: Int, y: Int, course: Course, lattice: Lattice, spot: Spot) -> Int {
  start = x * (course.from.x - lattice.middle_x) + y * (course.from.y - lattice.middle_y)
  spot.x * (x >> lattice.x_finer_by) + spot.y * (y >> lattice.y_finer_by) - (start >> lattice.shift)
}

// How far a spot really is from the flight's start along a direction, times the direction's length.
spec fn distance_to(x: Int, y: Int, course: Course, lattice: Lattice, spot: Spot) -> Int {
  x * (lattice.x_of(spot) - course.from.x) + y * (lattice.y_of(spot) - course.from.y)
}

proof fn gauge_reads_closely(x: Int, y: Int, course: Course, lattice: Lattice, spot: Spot) {
  spec reading = reading_of(x, y, course, lattice, spot)
  spec step = 1 << lattice.shift
  claim (reading - 32769) * step
    < distance_to(x, y, course, lattice, spot)
    <= (reading + 32769) * step

  side_reads_closely(x, spot.x, lattice.shift, lattice.x_finer_by)
  side_reads_closely(y, spot.y, lattice.shift, lattice.y_finer_by)
  shift_rounds_down(
    x * (course.from.x - lattice.middle_x) + y * (course.from.y - lattice.middle_y),
    lattice.shift,
  )
}

// Wrapping can only lower a reading that isn't negative.
proof fn gauge_wraps_down(
  x: Bearing,
  y: Bearing,
  course: Course,
  lattice: Lattice,
  margin: Margin,
  spot: Spot,
) {
  spec reading = reading_of(x, y, course, lattice, spot) + margin
  claim if reading >= 0 { Gauge(x, y, course, lattice, margin).read(spot) <= reading }
}

// The ball is near the spot, so they're about as far along any direction.
proof fn spot_is_near_ball(
  x: Int,
  y: Int,
  course: Course,
  lattice: Lattice,
  reach: Reach,
  spot: Spot,
  step: Distance,
) {
  spec off = distance_to(x, y, course, lattice, spot) * fine - step * (x * course.x + y * course.y)

  require is_no_longer(x, y, unit + 2)
  require course.is_near(step, lattice.x_of(spot), lattice.y_of(spot), reach)

  claim -reach * (unit + 2) * fine <= off <= reach * (unit + 2) * fine

  ball_x = (course.from.x - lattice.x_of(spot)) * fine + course.x * step
  ball_y = (course.from.y - lattice.y_of(spot)) * fine + course.y * step
  dot_is_bounded(x, y, unit + 2, ball_x, ball_y, reach * fine)
}

proof fn reading_is_in_range(reading: Int, distance: Int, gone: Int, most: Int, shift: Int) {
  spec margin = (most >> shift) + (1 << 15) + 2

  require 0 <= shift <= 16, gone >= 0, -most * fine <= distance * fine <= most * fine + gone
  require (reading - 32769) * (1 << shift) < distance <= (reading + 32769) * (1 << shift)

  claim -margin <= reading <= (gone >> (fine_bits + shift)) + margin

  cases shift
}

proof fn spot_is_in_range(
  x: Bearing,
  y: Bearing,
  course: Course,
  lattice: Lattice,
  margin: Margin,
  spot: Spot,
  gone: Int,
  most: Int,
) {
  require margin == (most >> lattice.shift) + (1 << 15) + 2, gone >= 0
  require -most * fine <= distance_to(x, y, course, lattice, spot) * fine <= most * fine + gone
  claim Gauge(x, y, course, lattice, margin).read(spot)
    <= (gone >> (fine_bits + lattice.shift)) + 2 * margin

  gauge_reads_closely(x, y, course, lattice, spot)
  reading_is_in_range(
    reading_of(x, y, course, lattice, spot),
    distance_to(x, y, course, lattice, spot),
    gone,
    most,
    lattice.shift,
  )
  gauge_wraps_down(x, y, course, lattice, margin, spot)
}

pub proof fn near_spot_is_held(
  strip: Strip,
  course: Course,
  lattice: Lattice,
  reach: Reach,
  spot: Spot,
  step: Distance,
  later: Distance,
) {
  require strip.is_for(course, lattice, reach), step <= course.length, step <= later
  require course.is_near(step, lattice.x_of(spot), lattice.y_of(spot), reach)
  claim strip.has(spot, later)

  unfold strip.is_for(course, lattice, reach)
  (x, y) = direction_of(course)
  most = reach * (unit + 2) + 2 * course.length
  spot_is_near_ball(-y, x, course, lattice, reach, spot, step)
  product_is_bounded(step, course.length, -y * course.x + x * course.y, 2 * fine)
  spot_is_in_range(-y, x, course, lattice, strip.margin, spot, 0, most)
  spot_is_near_ball(x, y, course, lattice, reach, spot, step)
  mul_nonnegative(step, strip.pace)
  mul_monotonic(step, later, strip.pace)
  spot_is_in_range(x, y, course, lattice, strip.margin, spot, later * strip.pace, most)
}
