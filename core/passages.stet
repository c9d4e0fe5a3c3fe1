// Tells whether a door is at a thrower's back, and which of its sides the ball has to get clear of.

import ./clearing { Clearing, Span }
import ./flight { Speed }
import ./space { Bounds }

// Where a door is along one axis, and how far off, for a ball that heads outward from its start.
type Place = ahead(Gap) | alongside | behind(Gap)

type Gap = Int where 0 <= it <= 1 << 33

pub type Passage { place: Place, speed: Speed }

// The start is taken to be as far back as rounding could have had it.
pub fn Passage.new(start: i32, rounding: u16, speed: Speed, low: i32, high: i32) -> Passage {
  if speed == 0 { return Passage { place: :alongside, speed } }
  (near, far) = if speed > 0 {
    (Int(low) - start + rounding, Int(high) - start + rounding)
  } else {
    (Int(start) - high + rounding, Int(start) - low + rounding)
  }

  place: Place = if near >= 0 { :ahead(near) } else if far > 0 { :alongside } else { :behind(-far) }
  Passage { place, speed }
}

// The gap times how fast it grows. Over the three axes, these add up to more than zero if the ball
// is getting further from the door.
fn Passage.widening(self) -> Int {
  match @place {
    :ahead(gap) => -gap * @speed.abs()
    :alongside => 0
    :behind(gap) => gap * @speed.abs()
  }
}

fn Passage.leaving_speed(self) -> Int {
  if @place is :behind(_) { @speed.abs() } else { 0 }
}

// All that's beyond the door's far side.
fn Passage.front(self, low: i32, high: i32) -> Span {
  if @speed > 0 { Span { low: high } } else { Span { high: low } }
}

pub data Passages { x: Passage, y: Passage, z: Passage }

// Whether the door is still ahead along some axis, so that the ball has yet to get past it.
fn Passages.is_passing(self) -> Bool {
  @x.place is :ahead(_) or @y.place is :ahead(_) or @z.place is :ahead(_)
}

// Whether heading outward leads away from the door. From its very edge every gap is zero, and then
// one that the ball has yet to pass doesn't count, since it could be slipping through a joint.
pub fn Passages.is_at_back(self) -> Bool {
  if @is_passing() { return @x.widening() + @y.widening() + @z.widening() > 0 }
  @x.place is :behind(_) or @y.place is :behind(_) or @z.place is :behind(_)
}

// The space in front of the one side of the door that the ball leaves the fastest. With more sides,
// a post behind me would leave out both walls of a corner in front.
pub fn Passages.side_to_clear(self, door: Bounds) -> Clearing {
  proved require @is_at_back()

  (by_x, by_y, by_z) = if @is_passing() {
    (@x.widening(), @y.widening(), @z.widening())
  } else {
    (@x.leaving_speed(), @y.leaving_speed(), @z.leaving_speed())
  }

  if by_x >= max(by_y, by_z) { return Clearing { x: @x.front(door.low.x, door.high.x) } }
  if by_y >= by_z { return Clearing { y: @y.front(door.low.y, door.high.y) } }
  Clearing { z: @z.front(door.low.z, door.high.z) }
}
