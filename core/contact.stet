// Gets to a ball's first contact with a box in a jump or two, where `Flight.first_contact` takes
// several. The second jump is only a guess until it's checked, and if it's wrong that search takes
// over.

import hint
import ./flight { Distance, Flight, LastStep, Motion, Radius, fine, max_length }
import ./space { Bounds }

// Three squares of a gap below this add up within 64 bits. It's more than the largest radius.
const far = 1 << 30

// Where a box's two sides are along one axis, measured from the ball's center in fine units.
data Sides { low: Int, high: Int, speed: Int }

inline fn Sides.new(motion: Motion, low: i32, high: i32) -> Sides {
  Sides {
    low: Int(low) * fine - motion.start,
    high: Int(high) * fine - motion.start,
    speed: motion.speed,
  }
}

// From the ball's center to the nearest point between the sides, after that many steps.
inline fn Sides.gap(self, step: Int) -> Int {
  moved = @speed * step
  min(max(@low, moved), @high) - moved
}

// How far the ball has to go along this axis, until the side that it meets first is within reach.
inline fn Sides.way_to_go(self, reach: Int) -> Int {
  max((if @speed < 0 { -@high } else { @low }) - reach, 0)
}

// A box, as a flight finds it.
data Approach { x: Sides, y: Sides, z: Sides, reach: Int }

inline fn Approach.new(path: Flight, box: Bounds, radius: Radius) -> Approach {
  Approach {
    x: Sides(path.x, box.low.x, box.high.x),
    y: Sides(path.y, box.low.y, box.high.y),
    z: Sides(path.z, box.low.z, box.high.z),
    reach: radius * fine,
  }
}

// No step before this one touches the box. It's where the ball comes within reach along x or y,
// whichever seems to take longer.
inline fn Approach.first_within_reach(self) -> Int {
  (x_way, y_way) = (@x.way_to_go(@reach), @y.way_to_go(@reach))
  (x_speed, y_speed) = (@x.speed.abs(), @y.speed.abs())
  is_x = (x_way >> 16) * y_speed >= (y_way >> 16) * x_speed
  way = if is_x { x_way } else { y_way }
  speed = max(if is_x { x_speed } else { y_speed }, 1)

  // This is `way.ceil_div(speed)`, lifted above 32 bits. The compiler has a branch for numbers that
  // fit in those, which would be hard to predict.
  (way - 1 + (speed << 33)) / speed - (1 << 33) + 1
}

// From the ball's center to the nearest point of the box.
data Gap { x: Int, y: Int, z: Int }

inline fn Approach.gap(self, step: Int) -> Gap {
  Gap { x: @x.gap(step), y: @y.gap(step), z: @z.gap(step) }
}

inline fn Gap.is_near(self) -> Bool { ((@x + far) | (@y + far) | (@z + far)) >> 31 == 0 }
inline fn Gap.excess(self, reach: Int) -> Int { @x * @x + @y * @y + @z * @z - reach * reach }

// Returns the first step, up to `last`, at which the ball touches a box that it usually meets flat
// on.
pub inline fn with_door(path: Flight, box: Bounds, radius: Radius, last: LastStep) -> Distance? {
  approach = Approach(path, box, radius)
  step = approach.first_within_reach()
  if step > last { return none }

  gap = approach.gap(step)
  if gap.is_near() and gap.excess(approach.reach) <= 0 { return step }
  search(path, box, radius, last)
}

// The same, for a box that's so small that the ball often meets an edge.
pub inline fn with_part(path: Flight, box: Bounds, radius: Radius, last: LastStep) -> Distance? {
  approach = Approach(path, box, radius)
  step = approach.first_within_reach()
  if step > last { return none }

  gap = approach.gap(step)
  if gap.is_near() {
    excess = gap.excess(approach.reach)
    guess = step + approach.steps_to_close(gap, excess)
    if guess <= max_length {
      (there, before) = (approach.gap(guess), approach.gap(guess - 1))
      if there.is_near() and before.is_near() {
        if (there.excess(approach.reach) <= 0)
            & ((before.excess(approach.reach) > 0) | (guess == 0)) {
          return if guess <= last { guess } else { none }
        }
      }
    }
  }

  search(path, box, radius, last)
}

// Guesses how many steps close the excess, if the ball stays outside the box along the same axes.
// That's the lower root of `curve * k^2 - 2 * slope * k + excess`, rounded up.
inline fn Approach.steps_to_close(self, gap: Gap, excess: Int) -> Int {
  curve = (@x.curve(gap.x) + @y.curve(gap.y) + @z.curve(gap.z)) >> 20
  slope = (gap.x * @x.speed + gap.y * @y.speed + gap.z * @z.speed) >> 24
  left = max(excess, 0)
  root = max(slope * slope - curve * (left >> 28), 1).isqrt()
  (left >> 24) / max(slope + root, 1) + Int(left > 0)
}

inline fn Sides.curve(self, gap: Int) -> Int { @speed * @speed * Int(gap != 0) }

fn search(path: Flight, box: Bounds, radius: Radius, last: LastStep) -> Distance? {
  hint.no_inline()
  path.first_contact(box, radius, last)
}
