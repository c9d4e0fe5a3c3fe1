// Why the steps that a flight skips can't touch the box.

part of flight

proof fn one_axis_is_enough(
  path: Flight,
  box: Bounds,
  radius: Radius,
  step: Distance,
  later: Distance,
) {
  claim if path.x.gap(step, box.low.x, box.high.x).is_beyond(radius * fine, later - step)
      or path.y.gap(step, box.low.y, box.high.y).is_beyond(radius * fine, later - step)
      or path.z.gap(step, box.low.z, box.high.z).is_beyond(radius * fine, later - step) {
    not path.touches(box, radius, later)
  }

  within_reach_on_each_axis(path, box, radius, later)
}

pub proof fn within_reach_on_each_axis(path: Flight, box: Bounds, radius: Radius, step: Int) {
  claim if path.touches(box, radius, step) {
    path.x.outside(step, box.low.x, box.high.x) <= radius * fine
      and path.y.outside(step, box.low.y, box.high.y) <= radius * fine
      and path.z.outside(step, box.low.z, box.high.z) <= radius * fine
  }
}

proof fn above_tangent(motion: Motion, low: i32, high: i32, step: Distance, later: Distance) {
  spec gap = motion.gap(step, low, high)
  spec then = motion.outside(later, low, high)
  claim then * then >= gap.size * gap.size - 2 * (later - step) * (gap.size * gap.closing)
}
