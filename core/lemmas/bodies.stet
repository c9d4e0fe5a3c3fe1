// Why a body box that the ball touches is always picked.

part of bodies

spec fn Parts.is_measure_of(self, k: Lane, box: Bounds) -> Bool {
  (low_x, high_x) = (Int(box.low.x) >> @shift, -(-Int(box.high.x) >> @shift))
  (low_y, high_y) = (Int(box.low.y) >> @shift, -(-Int(box.high.y) >> @shift))
  @middles[k].x == low_x + high_x
    and @middles[k].y == low_y + high_y
    and @halves[k].x == high_x - low_x
    and @halves[k].y == high_y - low_y
    and @bottoms[k] == (box.low.z - @radius) >> @shift
    and @tops[k] == -(-(box.high.z + @radius) >> @shift)
}

// Whether a lane has that box.
pub spec fn Parts.holds(self, k: Int, box: Bounds, radius: Int) -> Bool {
  opaque
  0 <= k < parts_at_once
    and @is_present(k)
    and @is_measure_of(k, box)
    and @radius == radius
    and box.is_solid()
    and flight.is_no_wider(box, @reach - radius)
    and @reach <= max_width + radius
    and @reach <= extent << @shift
}

// Whether `near` has a bit for that lane.
pub spec fn Parts.picks(self, k: Int, seen: Flight) -> Bool {
  opaque
  0 <= k < parts_at_once and @is_present(k) and @passes(k, @sieve(seen))
}

// A whole millimeter of the box is nearly on the line, seen from above.
proof fn side_is_near(seen: Flight, box: Bounds, radius: Radius, step: Int, x: Int, y: Int) {
  spec (speed_x, speed_y) = (seen.x.speed, seen.y.speed)
  spec aside = (seen.x.start >> fine_bits) * speed_y - (seen.y.start >> fine_bits) * speed_x

  require seen.is_steady(), box.is_solid(), seen.touches(box, radius, step)
  require x == seen.x.nearest(step, box.low.x, box.high.x) >> fine_bits
  require y == seen.y.nearest(step, box.low.y, box.high.y) >> fine_bits

  claim -(radius + 3) * fine <= x * speed_y - y * speed_x - aside <= (radius + 3) * fine

  gap_x = seen.x.start + speed_x * step - seen.x.nearest(step, box.low.x, box.high.x)
  gap_y = seen.y.start + speed_y * step - seen.y.nearest(step, box.low.y, box.high.y)
  flight.touch_is_within_radius(seen, box, radius, step)
  cross_is_small(
    x - (seen.x.start >> fine_bits),
    y - (seen.y.start >> fine_bits),
    gap_x,
    gap_y,
    speed_x,
    speed_y,
    step,
    radius,
  )
}

proof fn cross_is_small(
  x: Int,
  y: Int,
  gap_x: Int,
  gap_y: Int,
  speed_x: Int,
  speed_y: Int,
  step: Int,
  radius: Radius,
) {
  spec (off_x, off_y) = (x * fine + gap_x - speed_x * step, y * fine + gap_y - speed_y * step)

  require arithmetic.is_no_longer(gap_x, gap_y, radius * fine)
  require arithmetic.is_no_longer(speed_x, speed_y, fine + 2)
  require -fine <= off_x <= fine, -fine <= off_y <= fine

  claim -(radius + 3) * fine <= x * speed_y - y * speed_x <= (radius + 3) * fine

  sides_are_bounded(speed_x, speed_y, fine + 2)
  dot_is_bounded(gap_x, gap_y, radius * fine, speed_y, -speed_x, fine + 2)
  product_is_bounded(off_x, fine, speed_y, fine + 2)
}

// What a place between two sides reads as, when both it and the speed have lost bits.
proof fn reading_is_between(place: Int, low: Int, high: Int, shift: Int, speed: Int) {
  spec (first, last) = (low >> shift, -(-high >> shift))
  spec across = speed >> dropped_bits
  spec (middle, half) = ((first + last) * across, (last - first) * max(across, -across))
  spec unit = 1 << shift

  require 0 <= shift <= 8, low <= place <= high, -extent * unit <= place <= extent * unit

  claim (middle - half - 2 * extent) * (256 * unit) <= 2 * place * speed
  claim 2 * place * speed <= (middle + half + 2 * extent) * (256 * unit)

  if across >= 0 {
    mul_monotonic(first * unit, place, across)
    mul_monotonic(place, last * unit, across)
  } else {
    mul_monotonic(first * unit, place, -across)
    mul_monotonic(place, last * unit, -across)
  }
}

// A limit and its margin can each be shifted by itself.
proof fn limits_survive_shift(least: Int, most: Int, middle: Int, margin: Int, shift: Int) {
  spec bits = dropped_bits + shift

  require 0 <= shift <= 8
  require least * (256 * (1 << shift)) <= middle + margin
  require middle - margin <= most * (256 * (1 << shift))

  claim least <= (middle >> bits) + (margin >> bits) + 2
  claim (middle >> bits) - (margin >> bits) - 2 <= most
}

spec fn level_of(seen: Flight) -> Int {
  (seen.x.speed * seen.x.speed + seen.y.speed * seen.y.speed) >> fine_bits
}

spec fn height_of(seen: Flight) -> Int {
  along = (seen.x.start >> fine_bits) * seen.x.speed + (seen.y.start >> fine_bits) * seen.y.speed
  (seen.z.start >> fine_bits) * level_of(seen) - (along >> fine_bits) * seen.z.speed
}

// A ball that's within reach of the feet is about as many steps from where it passes them.
proof fn passes_feet_soon(seen: Flight, step: Distance, reach: Int) {
  spec (speed_x, speed_y) = (seen.x.speed, seen.y.speed)
  spec along = (seen.x.start >> fine_bits) * speed_x + (seen.y.start >> fine_bits) * speed_y
  spec (x, y) = (seen.x.start + speed_x * step, seen.y.start + speed_y * step)

  require seen.is_steady(), arithmetic.is_no_longer(x, y, reach * fine), reach <= 2 * fine

  claim -(reach + 8) * fine
    <= step * level_of(seen) + (along >> fine_bits) * fine
    <= (reach + 8) * fine

  sides_are_bounded(speed_x, speed_y, fine + 2)
  dot_is_bounded(x, y, reach * fine, speed_x, speed_y, fine + 2)
  product_is_bounded(seen.x.start - (seen.x.start >> fine_bits) * fine, fine, speed_x, fine + 2)
}

proof fn height_is_near(seen: Flight, step: Distance, reach: Int) {
  spec z = (seen.z.start + seen.z.speed * step) >> fine_bits
  spec margin = max(seen.z.speed, -seen.z.speed) * (reach + 8) + 4 * fine
  spec (x, y) = (seen.x.start + seen.x.speed * step, seen.y.start + seen.y.speed * step)

  require seen.is_steady(), arithmetic.is_no_longer(x, y, reach * fine), reach <= 2 * fine

  claim 0 <= level_of(seen) and -margin <= z * level_of(seen) - height_of(seen) <= margin

  passes_feet_soon(seen, step, reach)
  prove seen.x.speed * seen.x.speed >= 0 and seen.y.speed * seen.y.speed >= 0
  off = (z - (seen.z.start >> fine_bits)) * fine - seen.z.speed * step
  product_is_bounded(off, fine, level_of(seen), 2 * fine)
}

proof fn height_is_between(
  z: Int,
  low: Int,
  high: Int,
  bottom: Height,
  top: Height,
  shift: Int,
  level: Int,
) {
  spec unit = 1 << shift
  spec rise = level >> dropped_bits

  require 0 <= shift <= 8, low <= z <= high, level >= 0
  require bottom == low >> shift, top == -(-high >> shift)

  claim (bottom * rise - extent) * (256 * unit) <= z * level <= (top * rise + extent) * (256 * unit)

  mul_monotonic(bottom * unit, z, level)
}

proof fn touched_box_passes_beside(
  parts: Parts,
  k: Lane,
  box: Bounds,
  seen: Flight,
  step: Distance,
) {
  spec sieve = parts.sieve(seen)
  spec middle = parts.middles[k].x * sieve.across_x + parts.middles[k].y * sieve.across_y
  spec half = parts.halves[k].x * max(sieve.across_x, -sieve.across_x)
    + parts.halves[k].y * max(sieve.across_y, -sieve.across_y)

  require parts.holds(k, box, parts.radius), seen.is_steady(), seen.touches(box, parts.radius, step)

  claim middle + half >= sieve.left and middle - half <= sieve.right

  unfold parts.holds(k, box, parts.radius)
  x = seen.x.nearest(step, box.low.x, box.high.x) >> fine_bits
  y = seen.y.nearest(step, box.low.y, box.high.y) >> fine_bits
  aside =
    2 * ((seen.x.start >> fine_bits) * seen.y.speed - (seen.y.start >> fine_bits) * seen.x.speed)
  side_is_near(seen, box, parts.radius, step, x, y)
  sides_are_bounded(
    max(-box.low.x, box.high.x),
    max(-box.low.y, box.high.y),
    parts.reach - parts.radius,
  )
  reading_is_between(x, box.low.x, box.high.x, parts.shift, seen.y.speed)
  reading_is_between(y, box.low.y, box.high.y, parts.shift, -seen.x.speed)
  limits_survive_shift(
    middle - half - 4 * extent,
    middle + half + 4 * extent,
    aside,
    2 * (parts.radius + 3) * fine,
    parts.shift,
  )
}

proof fn touched_box_passes_in_height(
  parts: Parts,
  k: Lane,
  box: Bounds,
  seen: Flight,
  step: Distance,
) {
  spec sieve = parts.sieve(seen)
  spec (bottom, top) = (parts.bottoms[k] * sieve.rise, parts.tops[k] * sieve.rise)

  require parts.holds(k, box, parts.radius), seen.is_steady(), seen.touches(box, parts.radius, step)

  claim top >= sieve.lowest and bottom <= sieve.highest

  z = (seen.z.start + seen.z.speed * step) >> fine_bits
  margin = max(seen.z.speed, -seen.z.speed) * (parts.reach + 8) + 4 * fine
  flight.touch_is_within_width(seen, box, parts.radius, step, parts.reach - parts.radius)
  flight.within_reach_on_each_axis(seen, box, parts.radius, step)
  height_is_near(seen, step, parts.reach)
  height_is_between(
    z,
    box.low.z - parts.radius,
    box.high.z + parts.radius,
    parts.bottoms[k],
    parts.tops[k],
    parts.shift,
    level_of(seen),
  )
  limits_survive_shift(bottom - extent, top + extent, height_of(seen), margin, parts.shift)
}

pub proof fn touched_box_is_picked(
  parts: Parts,
  k: Int,
  box: Bounds,
  radius: Radius,
  seen: Flight,
  step: Distance,
) {
  require parts.holds(k, box, radius), seen.is_steady(), seen.touches(box, radius, step)
  claim parts.picks(k, seen)

  touched_box_passes_beside(parts, k, box, seen, step)
  touched_box_passes_in_height(parts, k, box, seen, step)
}
