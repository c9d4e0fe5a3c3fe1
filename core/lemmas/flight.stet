// Why a course follows its throw, and why the steps that a flight skips can't touch the box.

part of flight

proof fn inverse_is_exact(change: Change, length: Distance, inverse: Int) {
  require -length <= change <= length, inverse == (1 << 62) / max(length, 1) + 1
  claim -(1 << 62) - length <= change * inverse <= (1 << 62) + length
  claim -fine <= speed_of(change, inverse) <= fine
  claim is_speed_for(speed_of(change, inverse), change, length)

  if change > 0 {
    quotient_is_exact(change, length, inverse)
  } else if change < 0 {
    quotient_is_exact(-change, length, inverse)
  }
}

proof fn quotient_is_exact(change: Int, length: Distance, inverse: Int) {
  spec speed = (change * inverse) >> 42

  require 0 < change <= length, inverse == (1 << 62) / length + 1

  claim 0 <= change * inverse <= (1 << 62) + length
  claim 0 <= speed <= fine and 0 <= change * fine - speed * length < length

  prove 1 << 62 < inverse * length <= (1 << 62) + length
  mul_monotonic(1 << 62, inverse * length, change)
}

// The ball moves one way along each axis.
pub proof fn moves_one_way(speed: Int, step: Int, later: Int) {
  spec (gone, further) = ((speed * step) >> fine_bits, (speed * later) >> fine_bits)

  require 0 <= step <= later

  claim if speed >= 0 {
    0 <= speed * step <= speed * later
  } else {
    speed * later <= speed * step <= 0
  }

  claim min(further, 0) <= gone <= max(further, 0)
}

pub proof fn stays_between_ends(course: Course, to: Point, step: Int) {
  require course.leads_to(to), 0 <= step <= course.length
  claim Area.around(course.from, to, 0).has(course.x_at(step), course.y_at(step))
  claim min(course.from.z, to.z) <= course.z_at(step) <= max(course.from.z, to.z)
}

pub proof fn stays_inside(course: Course, to: Point, step: Int, space: Bounds) {
  require course.leads_to(to), 0 <= step <= course.length, space.has(course.from), space.has(to)
  claim space.low.x * fine <= course.from.x * fine + course.x * step <= space.high.x * fine
  claim space.low.y * fine <= course.from.y * fine + course.y * step <= space.high.y * fine
  claim space.low.z * fine <= course.from.z * fine + course.z * step <= space.high.z * fine

  moves_one_way(course.x, step, course.length)
  moves_one_way(course.y, step, course.length)
  moves_one_way(course.z, step, course.length)
}

proof fn one_axis_is_enough(
  path: Flight,
  box: Bounds,
  radius: Radius,
  step: Distance,
  later: Distance,
) {
  claim if path.x.gap(step, box.low.x, box.high.x).is_beyond(radius * fine, later - step)
      or path.y.gap(step, box.low.y, box.high.y).is_beyond(radius * fine, later - step)
      or path.z.gap(step, box.low.z, box.high.z).is_beyond(radius * fine, later - step) {
    not path.touches(box, radius, later)
  }

  within_reach_on_each_axis(path, box, radius, later)
}

pub proof fn within_reach_on_each_axis(path: Flight, box: Bounds, radius: Radius, step: Int) {
  claim if path.touches(box, radius, step) {
    path.x.outside(step, box.low.x, box.high.x) <= radius * fine
      and path.y.outside(step, box.low.y, box.high.y) <= radius * fine
      and path.z.outside(step, box.low.z, box.high.z) <= radius * fine
  }
}

proof fn above_tangent(motion: Motion, low: i32, high: i32, step: Distance, later: Distance) {
  spec gap = motion.gap(step, low, high)
  spec then = motion.outside(later, low, high)
  claim then * then >= gap.size * gap.size - 2 * (later - step) * (gap.size * gap.closing)
}

pub spec fn Midstep.nearest_step(self) -> Int { @step + Int(2 * @part > @whole) }

proof fn nearest_step_is_close(motion: Motion, low: Int, high: Int, point: Midstep) {
  require -fine - 2 <= motion.speed <= fine + 2, motion.is_between(low, high, point)
  claim motion.outside(point.nearest_step(), low, high) <= fine / 2 + 1
}

pub proof fn entering_touches(path: Flight, box: Bounds, radius: Radius, point: Midstep) {
  require radius >= 1, path.is_steady(), -fine <= path.z.speed <= fine, path.enters(box, point)
  claim path.touches(box, radius, point.nearest_step())

  // Half a step along each axis is under a millimeter in all.
  nearest_step_is_close(path.x, box.low.x, box.high.x, point)
  nearest_step_is_close(path.y, box.low.y, box.high.y, point)
  nearest_step_is_close(path.z, box.low.z, box.high.z, point)
}
