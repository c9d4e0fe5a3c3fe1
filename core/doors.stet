// Picks out the doors that a throw crosses, seen from above, a whole group at once.
//
// It works on coarse 16-bit outlines. It may pick a door that the ball misses, but it never leaves
// out one that the ball touches.

part lemmas/doors

import masks
import ./flight { Course, Radius, fine }
import ./floor { Floor, FloorMask }
import ./lemmas/arithmetic { factor_cancels, product_is_bounded, shift_rounds_down }
import ./members { Member, Members, group_size, groups_of }
import ./poses { Lattice }
import ./space { Area, Bounds, Point }

const lanes = 32
const rows = group_size / lanes

type Row = Int where 0 <= it < rows

// The low and the high side of each door of a group, along one axis.
type Sides = [[[i16; lanes]; rows]; 2]

type Outlines { x: Sides, y: Sides }

// A chart of the floor, which reaches at least half of the arena's length beyond each side.
// Whatever is further out than that is drawn on its edge.
type Chart {
  middle_x: Int where -(1 << 32) <= it <= 1 << 32,
  middle_y: Int where -(1 << 32) <= it <= 1 << 32,
  shift: Int where 1 <= it <= 17,
}

inline fn Chart.x_of(self, x: Int) -> Int { (x - @middle_x) >> @shift }
inline fn Chart.y_of(self, y: Int) -> Int { (y - @middle_y) >> @shift }

inline fn on_chart(place: Int) -> i16 { i16(place.clamp(-32768, 32767)) }

pub type Doors { chart: Chart, count: Size, groups: List<Outlines> }

// Whether these are the outlines of those boxes, for a ball of that radius.
pub spec fn Doors.are_drawn_for(self, boxes: [Bounds], radius: Int) -> Bool {
  @count == boxes.size
    and @groups.size == groups_of(@count)
    and every door, box in boxes { outline_in(@groups, door) == @chart.outline_of(box, radius) }
}

pub fn Doors.new(boxes: [Bounds], radius: Radius, lattice: Lattice) -> Doors {
  claim result.are_drawn_for(boxes, radius)

  chart = Chart { middle_x: lattice.middle_x, middle_y: lattice.middle_y, shift: lattice.shift + 1 }

  // The ball lags its line by under a millimeter, and the chart moves that line by under a step.
  margin = radius + 1 + (1 << chart.shift)
  nowhere = [[[i16(0); lanes]; rows]; 2]
  var groups = List.filled(boxes.size.ceil_div(group_size), Outlines { x: nowhere, y: nowhere })
  for door, box in boxes {
    invariant every done in 0..door {
      outline_in(groups, done) == chart.outline_of(boxes[done], radius)
    }

    edit outlines = groups[door / group_size]
    (row, lane) = (door % group_size / lanes, door % lanes)
    outlines.x[0][row][lane] = on_chart(chart.x_of(box.low.x - margin))
    outlines.x[1][row][lane] = on_chart(chart.x_of(box.high.x + margin) + 1)
    outlines.y[0][row][lane] = on_chart(chart.y_of(box.low.y - margin))
    outlines.y[1][row][lane] = on_chart(chart.y_of(box.high.y + margin) + 1)
  }

  Doors { chart, count: boxes.size, groups }
}

// The cells of the floor where a short stretch may touch a door.
pub fn floor_mask(boxes: [Bounds], radius: Radius, ground: Floor) -> FloorMask {
  claim every box in boxes {
    result.covers(ground, Area.around(box.low, box.high, radius))
  }

  var mask = floor.bare
  for box in boxes { mask.mark(ground, box.low, box.high, u32(radius)) }

  mask
}

pub fn Doors.group_count(self) -> Size { @groups.size }

// Half of an i16's range, so that two products' high halves add up within one.
type Half = i16 where -16384 <= it <= 16384

// A throw on the chart: the rectangle around it, and its line, on which `across` gives `offset`.
pub type Stroke {
  low_x: i16,
  high_x: i16,
  low_y: i16,
  high_y: i16,
  across_x: Half = 0,
  across_y: Half = 0,
  offset: Half = 0,
}

pub inline fn Doors.stroke(self, from: Point, to: Point) -> Stroke {
  claim @is_stroke(result, from, to)
  claim never panics

  (from_x, to_x) = (@chart.x_of(from.x), @chart.x_of(to.x))
  (from_y, to_y) = (@chart.y_of(from.y), @chart.y_of(to.y))
  (low_x, high_x) = (min(from_x, to_x), max(from_x, to_x))
  (low_y, high_y) = (min(from_y, to_y), max(from_y, to_y))

  // The outlines aren't true beyond the chart's edge, so a throw that goes there has no line.
  if min(low_x, low_y) <= -32767 or max(high_x, high_y) >= 32766 {
    return Stroke {
      low_x: on_chart(low_x),
      high_x: on_chart(high_x),
      low_y: on_chart(low_y),
      high_y: on_chart(high_y),
    }
  }

  // The direction is scaled to 14 bits. It isn't taken from the flight's speeds, so that this can
  // run while those are still being divided.
  bits = ((high_x - low_x) | (high_y - low_y)).bit_width()
  (across_x, across_y) = (((from_y - to_y) * 16384) >> bits, ((to_x - from_x) * 16384) >> bits)
  proof fits_in_bits(high_x - low_x, high_y - low_y, bits)
  proof across_is_square(to_x - from_x, to_y - from_y, bits, across_x, across_y)
  proof product_is_bounded(across_x, 16384, from_x, 32767)
  proof product_is_bounded(across_y, 16384, from_y, 32767)
  Stroke {
    low_x: i16(low_x),
    high_x: i16(high_x),
    low_y: i16(low_y),
    high_y: i16(high_y),
    across_x: i16(across_x),
    across_y: i16(across_y),
    offset: i16((across_x * from_x + across_y * from_y) >> 16),
  }
}

// A stroke with no line, which stands for every throw within reach of that space.
pub inline fn Doors.patch(self, space: Bounds, reach: u32) -> Stroke {
  claim never panics

  Stroke {
    low_x: on_chart(@chart.x_of(Int(space.low.x) - reach)),
    high_x: on_chart(@chart.x_of(Int(space.high.x) + reach)),
    low_y: on_chart(@chart.y_of(Int(space.low.y) - reach)),
    high_y: on_chart(@chart.y_of(Int(space.high.y) + reach)),
  }
}

// Rounding the direction moves a reading by under 2, and each of its two products loses under 1.
const rounding = 4

inline fn Stroke.across(self, x: i16, y: i16) -> i16 {
  high_half(x, @across_x) + high_half(y, @across_y)
}

inline fn high_half(a: i16, b: Half) -> i16 { i16((i32(a) * i32(b)) >> 16) }

// Has a bit for each door that overlaps the stroke's rectangle, and has corners on both sides of
// its line. The bits after the last door mean nothing.
pub inline fn Doors.crossed_by(self, stroke: Stroke, group: Size) -> Members {
  proved require group < @group_count()
  claim every member: Member {
    if @is_crossed(stroke, group * group_size + member) { result.has(member) }
  }

  claim never panics

  outlines = @groups[group]
  var crossed = [u64(0); 2]
  for row in 0..rows {
    invariant every member in 0..row * lanes {
      if stroke.crosses(outlines.of(member)) { has_bit(crossed[member / 64], member % 64) }
    }

    if group * group_size + row * lanes >= @count { break }
    crossed[row / 2] |= u64(stroke.crossed_in(outlines, row)) << (row % 2 * lanes)
  }

  Members { low: crossed[0], high: crossed[1] }
}

inline fn Stroke.crossed_in(self, outlines: Outlines, row: Row) -> u32 {
  claim every k in 0..lanes { has_bit(result, k) == @crosses(outlines.of(row * lanes + k)) }
  claim never panics

  (x, y) = (outlines.x, outlines.y)
  (least_x, least_y) = (Int(@across_x < 0), Int(@across_y < 0))
  masks.bitmask_x32(k => {
    overlaps = (x[0][row][k] <= @high_x)
      & (x[1][row][k] >= @low_x)
      & (y[0][row][k] <= @high_y)
      & (y[1][row][k] >= @low_y)
    least = @across(x[least_x][row][k], y[least_y][row][k])
    most = @across(x[1 - least_x][row][k], y[1 - least_y][row][k])
    overlaps & (least <= @offset + rounding) & (most >= @offset - rounding)
  })
}
