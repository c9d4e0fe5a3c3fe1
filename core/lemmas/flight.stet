// Why a course follows its throw, and why the steps that a flight skips can't touch the box.

part of flight

proof fn inverse_is_exact(change: Change, length: Distance, inverse: Int) {
  require -length <= change <= length, inverse == (1 << 62) / max(length, 1) + 1
  claim -(1 << 62) - length <= change * inverse <= (1 << 62) + length
  claim -fine <= speed_of(change, inverse) <= fine
  claim is_speed_for(speed_of(change, inverse), change, length)

  if change > 0 {
    quotient_is_exact(change, length, inverse)
  } else if change < 0 {
    quotient_is_exact(-change, length, inverse)
  }
}

proof fn quotient_is_exact(change: Int, length: Distance, inverse: Int) {
  spec speed = (change * inverse) >> 42

  require 0 < change <= length, inverse == (1 << 62) / length + 1

  claim 0 <= change * inverse <= (1 << 62) + length
  claim 0 <= speed <= fine and 0 <= change * fine - speed * length < length

  prove 1 << 62 < inverse * length <= (1 << 62) + length
  mul_monotonic(1 << 62, inverse * length, change)
}

// The ball moves one way along each axis.
pub proof fn moves_one_way(speed: Int, step: Int, later: Int) {
  spec (gone, further) = ((speed * step) >> fine_bits, (speed * later) >> fine_bits)

  require 0 <= step <= later

  claim if speed >= 0 {
    0 <= speed * step <= speed * later
  } else {
    speed * later <= speed * step <= 0
  }

  claim min(further, 0) <= gone <= max(further, 0)
}

pub proof fn stays_between_ends(course: Course, to: Point, step: Int) {
  require course.leads_to(to), 0 <= step <= course.length
  claim Area.around(course.from, to, 0).has(course.x_at(step), course.y_at(step))
}

pub proof fn stays_inside(course: Course, to: Point, step: Int, space: Bounds) {
  require course.leads_to(to), 0 <= step <= course.length, space.has(course.from), space.has(to)
  claim space.low.x * fine <= course.from.x * fine + course.x * step <= space.high.x * fine
  claim space.low.y * fine <= course.from.y * fine + course.y * step <= space.high.y * fine
  claim space.low.z * fine <= course.from.z * fine + course.z * step <= space.high.z * fine
}

proof fn one_axis_is_enough(
  path: Flight,
  box: Bounds,
  radius: Radius,
  step: Distance,
  later: Distance,
) {
  claim if path.x.gap(step, box.low.x, box.high.x).is_beyond(radius * fine, later - step)
      or path.y.gap(step, box.low.y, box.high.y).is_beyond(radius * fine, later - step)
      or path.z.gap(step, box.low.z, box.high.z).is_beyond(radius * fine, later - step) {
    not path.touches(box, radius, later)
  }

  within_reach_on_each_axis(path, box, radius, later)
}

pub proof fn within_reach_on_each_axis(path: Flight, box: Bounds, radius: Radius, step: Int) {
  claim if path.touches(box, radius, step) {
    path.x.outside(step, box.low.x, box.high.x) <= radius * fine
      and path.y.outside(step, box.low.y, box.high.y) <= radius * fine
      and path.z.outside(step, box.low.z, box.high.z) <= radius * fine
  }
}

proof fn above_tangent(motion: Motion, low: i32, high: i32, step: Distance, later: Distance) {
  spec gap = motion.gap(step, low, high)
  spec then = motion.outside(later, low, high)
  claim then * then >= gap.size * gap.size - 2 * (later - step) * (gap.size * gap.closing)
}

pub spec fn Midstep.nearest_step(self) -> Int { @step + Int(2 * @part > @whole) }

proof fn nearest_step_is_close(motion: Motion, low: Int, high: Int, point: Midstep) {
  require -fine - 2 <= motion.speed <= fine + 2, motion.is_between(low, high, point)
  claim motion.outside(point.nearest_step(), low, high) <= fine / 2 + 1
}

pub proof fn entering_touches(path: Flight, box: Bounds, radius: Radius, point: Midstep) {
  require radius >= 1, path.is_steady(), -fine <= path.z.speed <= fine, path.enters(box, point)
  claim path.touches(box, radius, point.nearest_step())

  // Half a step along each axis is under a millimeter in all.
  nearest_step_is_close(path.x, box.low.x, box.high.x, point)
  nearest_step_is_close(path.y, box.low.y, box.high.y, point)
  nearest_step_is_close(path.z, box.low.z, box.high.z, point)  // The same goes for its height.
}

// The last step before a point of the line is at most a millimeter from it.
proof fn step_is_near(
  from: Int,
  to: Int,
  speed: Speed,
  length: Int,
  place: Int,
  done: Int,
  whole: Int,
  step: Int,
) {
  spec gap = (from - place) * fine + speed * step

  require 0 <= length <= 2000, is_speed_for(speed, to - from, length)
  require 0 <= done < whole, is_near_line(place, from, to, done, whole)
  require 0 <= done * length - step * whole < whole

  claim -9 * fine <= 4 * gap <= 9 * fine

  product_is_bounded(speed, fine, done * length - step * whole, whole)
}

pub proof fn near_point_is_touched(
  course: Course,
  to: Point,
  point: Point,
  done: Int,
  whole: Int,
  step: Int,
  box: Bounds,
  radius: Radius,
) {
  spec from = course.from

  require course.leads_to(to), from.is_within(1000, to), box.has(point), radius >= 4
  require 0 <= done < whole, step == done * course.length / whole
  require is_near_line(point.x, from.x, to.x, done, whole)
  require is_near_line(point.y, from.y, to.y, done, whole)
  require is_near_line(point.z, from.z, to.z, done, whole)

  claim 0 <= step <= course.length and course.flight().touches(box, radius, step)

  prove from.squared_distance_to(to) <= 3_000_000
  step_is_near(from.x, to.x, course.x, course.length, point.x, done, whole, step)
  step_is_near(from.y, to.y, course.y, course.length, point.y, done, whole, step)
  step_is_near(from.z, to.z, course.z, course.length, point.z, done, whole, step)
  path = course.flight()
  x = path.x.outside(step, box.low.x, box.high.x)
  y = path.y.outside(step, box.low.y, box.high.y)
  z = path.z.outside(step, box.low.z, box.high.z)
  product_is_bounded(x, 9 * fine / 4, x, 9 * fine / 4)
  product_is_bounded(y, 9 * fine / 4, y, 9 * fine / 4)
  product_is_bounded(z, 9 * fine / 4, z, 9 * fine / 4)
}
