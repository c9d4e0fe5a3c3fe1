// Why a jump lands on the first step that touches.

part of contact

// From the ball's center to the nearest point between two sides, as `Sides.gap` has it.
spec fn gap_at(motion: Motion, low: Int, high: Int, step: Int) -> Int {
  center = motion.start + motion.speed * step
  min(max(low * fine, center), high * fine) - center
}

spec fn excess_at(path: Flight, box: Bounds, radius: Int, step: Int) -> Int {
  x = gap_at(path.x, box.low.x, box.high.x, step)
  y = gap_at(path.y, box.low.y, box.high.y, step)
  z = gap_at(path.z, box.low.z, box.high.z, step)
  x * x + y * y + z * z - (radius * fine) * (radius * fine)
}

spec fn slope_at(path: Flight, box: Bounds, step: Int) -> Int {
  gap_at(path.x, box.low.x, box.high.x, step) * path.x.speed
    + gap_at(path.y, box.low.y, box.high.y, step) * path.y.speed
    + gap_at(path.z, box.low.z, box.high.z, step) * path.z.speed
}

// A squared gap is convex, so it's never under its tangent.
proof fn gap_above_tangent(motion: Motion, low: Int, high: Int, step: Int, other: Int) {
  spec gap = gap_at(motion, low, high, step)
  spec then = gap_at(motion, low, high, other)

  require low < high

  claim then * then >= gap * gap - 2 * (other - step) * (gap * motion.speed)
}

proof fn clear_by_tangent(path: Flight, box: Bounds, radius: Int, step: Int, other: Int) {
  require box.is_solid(), excess_at(path, box, radius, step) > 0
  require (other - step) * slope_at(path, box, step) <= 0
  claim not path.touches(box, radius, other)

  gap_above_tangent(path.x, box.low.x, box.high.x, step, other)
  gap_above_tangent(path.y, box.low.y, box.high.y, step, other)
  gap_above_tangent(path.z, box.low.z, box.high.z, step, other)
}

proof fn clear_from(path: Flight, box: Bounds, radius: Int, step: Int) {
  require box.is_solid(), excess_at(path, box, radius, step) > 0, slope_at(path, box, step) <= 0
  claim every later in step..=flight.max_length { not path.touches(box, radius, later) } by {
    clear_by_tangent(path, box, radius, step, later)
  }
}

proof fn clear_up_to(path: Flight, box: Bounds, radius: Int, step: Int) {
  require box.is_solid(), excess_at(path, box, radius, step) > 0, slope_at(path, box, step) >= 0
  claim every earlier in 0..=step { not path.touches(box, radius, earlier) } by {
    clear_by_tangent(path, box, radius, step, earlier)
  }
}

// Whether the ball is still out of reach of the side that it meets first, after that many steps.
spec fn is_short_of(motion: Motion, low: Int, high: Int, radius: Int, steps: Int) -> Bool {
  side = if motion.speed < 0 { motion.start - high * fine } else { low * fine - motion.start }
  steps * max(max(motion.speed, -motion.speed), 1) < side - radius * fine
}

proof fn clear_while_short(path: Flight, box: Bounds, radius: Radius, step: Int) {
  spec is_x = is_short_of(path.x, box.low.x, box.high.x, radius, step - 1)

  require step == 0 or is_x or is_short_of(path.y, box.low.y, box.high.y, radius, step - 1)

  claim every earlier in 0..step { not path.touches(box, radius, earlier) } by {
    flight.within_reach_on_each_axis(path, box, radius, earlier)
  }
}

spec fn closing_at(motion: Motion, low: Int, high: Int, step: Int) -> Int {
  if gap_at(motion, low, high, step) == 0 { 0 } else { motion.speed }
}

spec fn curve_at(path: Flight, box: Bounds, step: Int) -> Int {
  x = closing_at(path.x, box.low.x, box.high.x, step)
  y = closing_at(path.y, box.low.y, box.high.y, step)
  z = closing_at(path.z, box.low.z, box.high.z, step)
  x * x + y * y + z * z
}

spec fn is_even(motion: Motion, low: Int, high: Int, step: Int, k: Int) -> Bool {
  gap_at(motion, low, high, step + k)
    == gap_at(motion, low, high, step) - k * closing_at(motion, low, high, step)
}

// If a gap shrinks evenly over a jump, it does so up to the step before too.
proof fn gap_is_even(motion: Motion, low: Int, high: Int, step: Int, k: Int) {
  spec gap = gap_at(motion, low, high, step)
  spec speed = closing_at(motion, low, high, step)
  spec before = gap_at(motion, low, high, step + k - 1)
  spec there = gap_at(motion, low, high, step + k)

  require low < high, k >= 1, is_even(motion, low, high, step, k)

  claim before * before
    == gap * gap - (k - 1) * (2 * (gap * motion.speed) - (k - 1) * (speed * speed))
  claim there * there == gap * gap - k * (2 * (gap * motion.speed) - k * (speed * speed))
  claim before * motion.speed == gap * motion.speed - (k - 1) * (speed * speed)
  claim there * motion.speed == gap * motion.speed - k * (speed * speed)
}

proof fn jump_decides(
  path: Flight,
  box: Bounds,
  radius: Int,
  step: Int,
  k: Int,
  excess: Int,
  slope: Int,
  curve: Int,
) {
  spec before = excess - (k - 1) * (2 * slope - (k - 1) * curve)
  spec there = excess - k * (2 * slope - k * curve)

  require box.is_solid(), k >= 1, excess == excess_at(path, box, radius, step)
  require slope == slope_at(path, box, step), curve == curve_at(path, box, step), curve >= 0
  require is_even(path.x, box.low.x, box.high.x, step, k)
  require is_even(path.y, box.low.y, box.high.y, step, k)
  require is_even(path.z, box.low.z, box.high.z, step, k)

  claim path.touches(box, radius, step + k) == (there <= 0)
  claim if before > 0 and (there <= 0 or (k - 1) * curve <= slope) {
    every earlier in 0..step + k { not path.touches(box, radius, earlier) }
  }

  claim if there > 0 and slope <= k * curve {
    every later in step + k..=flight.max_length { not path.touches(box, radius, later) }
  }

  gap_is_even(path.x, box.low.x, box.high.x, step, k)
  gap_is_even(path.y, box.low.y, box.high.y, step, k)
  gap_is_even(path.z, box.low.z, box.high.z, step, k)
  prove there == excess_at(path, box, radius, step + k)
  if before > 0 and (there <= 0 or (k - 1) * curve <= slope) {
    clear_up_to(path, box, radius, step + k - 1)
  }

  if there > 0 and slope <= k * curve { clear_from(path, box, radius, step + k) }
}

// A ball that's in front of an upright side, and within its radius of it, touches the box.
proof fn touches_side(path: Flight, box: Bounds, radius: Int, step: Int) {
  spec x = path.x.outside(step, box.low.x, box.high.x)
  spec y = path.y.outside(step, box.low.y, box.high.y)

  require path.z.outside(step, box.low.z, box.high.z) == 0
  require (x == 0 and y <= radius * fine) or (y == 0 and x <= radius * fine)

  claim path.touches(box, radius, step)
}
