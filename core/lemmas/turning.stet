// Why a ball that touches a body is near its feet, though turning a flight rounds it.

part of flight

pub proof fn course_is_steady(course: Course, to: Point) {
  spec (x, y, length) = (to.x - course.from.x, to.y - course.from.y, course.length)

  require course.leads_to(to)

  claim course.is_steady()

  if length > 0 {
    (most_x, most_y) = (max(x, -x), max(y, -y))
    length_is_bounded(
      course.x * length,
      course.y * length,
      most_x * fine,
      most_y * fine,
      length * fine,
      length * fine,
    )
  }
}

proof fn turning_hardly_shortens(
  turn: Turn,
  x: Int,
  y: Int,
  turned_x: Int,
  turned_y: Int,
  length: Int,
) {
  spec (sin, cos) = (Int(turn.sin), Int(turn.cos))

  require turned_x == x * cos + y * sin, turned_y == y * cos - x * sin
  require is_no_longer(turned_x, turned_y, length * (fine - 1))

  claim is_no_longer(x, y, length)
}

// What `round_fine` adds to an amount.
spec fn rounding_of(amount: Int) -> Int { ((amount + fine / 2) >> fine_bits) * fine - amount }

proof fn rounding_is_short(a: Int, b: Int) {
  claim is_no_longer(rounding_of(a), rounding_of(b), fine)
}

// Whether a step takes the ball at most a millimeter over the floor, but for rounding.
pub spec fn Flight.is_steady(self) -> Bool { is_no_longer(@x.speed, @y.speed, fine + 2) }

pub proof fn seen_is_steady(course: Course, feet: Point, heading: Heading) {
  spec (sin, cos) = (Int(turns[heading].sin), Int(turns[heading].cos))
  spec (x, y) = (course.x * cos + course.y * sin, course.y * cos - course.x * sin)

  require course.is_steady()

  claim course.seen_from(feet, heading).is_steady()

  rounding_is_short(x, y)
  lengths_add_up(x, y, fine * (fine + 1), rounding_of(x), rounding_of(y), fine)
}

// The point between two sides that's nearest to the ball's center, in fine units.
pub spec fn Motion.nearest(self, step: Int, low: Int, high: Int) -> Int {
  min(max(@start + @speed * step, low * fine), high * fine)
}

pub proof fn touch_is_within_radius(path: Flight, box: Bounds, radius: Radius, step: Int) {
  spec x = path.x.start + path.x.speed * step - path.x.nearest(step, box.low.x, box.high.x)
  spec y = path.y.start + path.y.speed * step - path.y.nearest(step, box.low.y, box.high.y)

  require box.is_solid(), path.touches(box, radius, step)

  claim is_no_longer(x, y, radius * fine)

  (most_x, most_y) =
    (path.x.outside(step, box.low.x, box.high.x), path.y.outside(step, box.low.y, box.high.y))
  length_is_bounded(x, y, most_x, most_y, radius * fine, radius * fine)
}

// Whether all of a box is within that many millimeters of the origin, seen from above.
pub spec fn is_no_wider(box: Bounds, width: Int) -> Bool {
  is_no_longer(max(-box.low.x, box.high.x), max(-box.low.y, box.high.y), width)
}

pub proof fn touch_is_within_width(
  path: Flight,
  box: Bounds,
  radius: Radius,
  step: Int,
  width: Int,
) {
  spec (x, y) = (path.x.start + path.x.speed * step, path.y.start + path.y.speed * step)

  require box.is_solid(), is_no_wider(box, width), path.touches(box, radius, step)

  claim is_no_longer(x, y, (width + radius) * fine)

  (near_x, near_y) =
    (path.x.nearest(step, box.low.x, box.high.x), path.y.nearest(step, box.low.y, box.high.y))
  (most_x, most_y) = (max(-box.low.x, box.high.x), max(-box.low.y, box.high.y))
  length_is_bounded(near_x, near_y, most_x * fine, most_y * fine, width * fine, width * fine)
  touch_is_within_radius(path, box, radius, step)
  lengths_add_up(near_x, near_y, width * fine, x - near_x, y - near_y, radius * fine)
}

pub proof fn touch_is_near_feet(
  course: Course,
  feet: Point,
  heading: Heading,
  box: Bounds,
  radius: Radius,
  step: Distance,
  width: Int,
) {
  spec seen = course.seen_from(feet, heading)

  require box.is_solid(), is_no_wider(box, width), width <= 2 * max_length
  require seen.touches(box, radius, step)

  claim course.is_near(step, feet.x, feet.y, width + radius + 3)

  (sin, cos) = (Int(turns[heading].sin), Int(turns[heading].cos))
  (x, y) = (
    (course.from.x - feet.x) * fine + course.x * step,
    (course.from.y - feet.y) * fine + course.y * step,
  )
  (seen_x, seen_y) = (seen.x.start + seen.x.speed * step, seen.y.start + seen.y.speed * step)
  off_x = rounding_of(course.x * cos + course.y * sin)
  off_y = rounding_of(course.y * cos - course.x * sin)

  touch_is_within_width(seen, box, radius, step, width)
  drift_is_short(seen_x, seen_y, width + radius, off_x, off_y, step)
  turning_hardly_shortens(
    turns[heading],
    x,
    y,
    seen_x * fine - off_x * step,
    seen_y * fine - off_y * step,
    (width + radius + 3) * fine,
  )
}

// A rounded speed takes the ball under a millimeter off its line.
proof fn drift_is_short(x: Int, y: Int, reach: Int, off_x: Int, off_y: Int, step: Distance) {
  require is_no_longer(x, y, reach * fine), reach <= 2 * max_length + max_radius
  require -fine / 2 <= off_x <= fine / 2, -fine / 2 <= off_y <= fine / 2
  claim is_no_longer(
    x * fine - off_x * step,
    y * fine - off_y * step,
    (reach + 3) * fine * (fine - 1),
  )

  lengths_add_up(x * fine, y * fine, reach * fine * fine, -off_x * step, -off_y * step, fine * fine)
}

// A ball that's near one place is nearly as near to another.
pub proof fn is_near_too(
  course: Course,
  step: Int,
  feet: Point,
  reach: Int,
  x: Int,
  y: Int,
  apart: Int,
  most: Int,
) {
  spec ball_x = (course.from.x - feet.x) * fine + course.x * step
  spec ball_y = (course.from.y - feet.y) * fine + course.y * step

  require course.is_near(step, feet.x, feet.y, reach), is_no_longer(feet.x - x, feet.y - y, apart)
  require reach + apart <= most

  claim course.is_near(step, x, y, most)

  lengths_add_up(
    ball_x,
    ball_y,
    reach * fine,
    (feet.x - x) * fine,
    (feet.y - y) * fine,
    apart * fine,
  )
}

pub proof fn near_is_over(course: Course, step: Int, feet: Point, reach: Int) {
  require course.is_near(step, feet.x, feet.y, reach)
  claim Area.around(feet, feet, reach).has(course.x_at(step), course.y_at(step))

  arithmetic.sides_are_bounded(
    (course.from.x - feet.x) * fine + course.x * step,
    (course.from.y - feet.y) * fine + course.y * step,
    reach * fine,
  )
}
