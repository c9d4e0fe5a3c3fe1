// Why a spot that the ball comes within reach of is always in the strip.

part of lineup

const unit = 1 << bearing_bits

// Whether that's the way that a course goes, but for rounding, and about a `unit` long at most.
spec fn is_direction(x: Int, y: Int, course: Course) -> Bool {
  is_no_longer(x, y, unit + 2)
    and -2 * fine <= x * course.y - y * course.x <= 2 * fine
    and x * course.x + y * course.y >= 0
}

pub spec fn Strip.is_for(self, course: Course, lattice: Lattice, reach: Reach) -> Bool {
  opaque
  course.is_steady()
    and self == Strip.toward(direction_of(course).0, direction_of(course).1, course, lattice, reach)
}

// Whether that's `speed * unit / size`, rounded either way but not past zero.
spec fn is_scaled(scaled: Int, speed: Int, size: Int) -> Bool {
  -size <= scaled * size - speed * unit <= size
    and (if speed >= 0 { scaled >= 0 } else { scaled <= 0 })
}

proof fn scaled_speed_is_direction(x: Int, y: Int, course: Course, size: Int) {
  spec (off_x, off_y) = (x * size - course.x * unit, y * size - course.y * unit)

  require size > 0, is_no_longer(course.x, course.y, size)
  require is_scaled(x, course.x, size), is_scaled(y, course.y, size)

  claim is_direction(x, y, course)

  lengths_add_up(course.x * unit, course.y * unit, size * unit, off_x, off_y, 2 * size)
  product_is_bounded(off_x, size, course.y, fine)
  product_is_bounded(off_y, size, course.x, fine)
}

// On the finer axis, a gauge drops some bits of its direction.
proof fn side_reads_closely(way: Int, steps: i16, shift: Int, finer_by: Int) {
  spec error = way * (steps * (1 << (shift - finer_by))) - steps * (way >> finer_by) * (1 << shift)

  require 0 <= finer_by <= shift <= 16

  claim -32768 * (1 << shift) <= error <= 32768 * (1 << shift)
  claim if finer_by == 0 { error == 0 }

  (step, parts) = (1 << (shift - finer_by), 1 << finer_by)
  prove 1 << shift == step * parts
  shift_rounds_down(way, finer_by)
}

// What a gauge reads, before it wraps and without its margin.
spec fn reading_of(x: Int, y: Int, course: Course, lattice: Lattice, spot: Spot) -> Int {
  start = x * (course.from.x - lattice.middle_x) + y * (course.from.y - lattice.middle_y)
  spot.x * (x >> lattice.x_finer_by) + spot.y * (y >> lattice.y_finer_by) - (start >> lattice.shift)
}

// How far a spot really is from the flight's start along a direction, times the direction's length.
spec fn distance_to(x: Int, y: Int, course: Course, lattice: Lattice, spot: Spot) -> Int {
  x * (lattice.x_of(spot) - course.from.x) + y * (lattice.y_of(spot) - course.from.y)
}

proof fn gauge_reads_closely(x: Int, y: Int, course: Course, lattice: Lattice, spot: Spot) {
  spec reading = reading_of(x, y, course, lattice, spot)
  spec step = 1 << lattice.shift
  claim (reading - 32769) * step
    < distance_to(x, y, course, lattice, spot)
    <= (reading + 32769) * step

  side_reads_closely(x, spot.x, lattice.shift, lattice.x_finer_by)
  side_reads_closely(y, spot.y, lattice.shift, lattice.y_finer_by)
}

// The ball is near the spot, so they're about as far along any direction.
proof fn spot_is_near_ball(
  x: Int,
  y: Int,
  course: Course,
  lattice: Lattice,
  reach: Reach,
  spot: Spot,
  step: Distance,
) {
  spec off = distance_to(x, y, course, lattice, spot) * fine - step * (x * course.x + y * course.y)

  require is_no_longer(x, y, unit + 2)
  require course.is_near(step, lattice.x_of(spot), lattice.y_of(spot), reach)

  claim -reach * (unit + 2) * fine <= off <= reach * (unit + 2) * fine

  ball_x = (course.from.x - lattice.x_of(spot)) * fine + course.x * step
  ball_y = (course.from.y - lattice.y_of(spot)) * fine + course.y * step
  dot_is_bounded(x, y, unit + 2, ball_x, ball_y, reach * fine)
}

proof fn spot_is_in_range(
  x: Bearing,
  y: Bearing,
  course: Course,
  lattice: Lattice,
  margin: Margin,
  spot: Spot,
  gone: Int,
  most: Int,
) {
  require margin == (most >> lattice.shift) + (1 << 15) + 2, gone >= 0
  require -most * fine <= distance_to(x, y, course, lattice, spot) * fine <= most * fine + gone
  claim Gauge(x, y, course, lattice, margin).read(spot)
    <= (gone >> (fine_bits + lattice.shift)) + 2 * margin

  gauge_reads_closely(x, y, course, lattice, spot)
}

pub proof fn near_spot_is_held(
  strip: Strip,
  course: Course,
  lattice: Lattice,
  reach: Reach,
  spot: Spot,
  step: Distance,
  later: Distance,
) {
  require strip.is_for(course, lattice, reach), step <= course.length, step <= later
  require course.is_near(step, lattice.x_of(spot), lattice.y_of(spot), reach)
  claim strip.has(spot, later)

  unfold strip.is_for(course, lattice, reach)
  (x, y) = direction_of(course)
  most = reach * (unit + 2) + 2 * course.length
  spot_is_near_ball(-y, x, course, lattice, reach, spot, step)
  spot_is_in_range(-y, x, course, lattice, strip.margin, spot, 0, most)
  spot_is_near_ball(x, y, course, lattice, reach, spot, step)
  spot_is_in_range(x, y, course, lattice, strip.margin, spot, later * strip.pace, most)
}
