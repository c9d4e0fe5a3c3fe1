// Why a door that the ball touches is always picked.

part of doors

spec fn drawn(place: Int) -> Int { min(max(place, -32768), 32767) }

spec fn Chart.outline_of(self, box: Bounds, radius: Int) -> Area {
  margin = radius + 1 + (1 << @shift)
  Area {
    low_x: drawn((box.low.x - margin - @middle_x) >> @shift),
    high_x: drawn(((box.high.x + margin - @middle_x) >> @shift) + 1),
    low_y: drawn((box.low.y - margin - @middle_y) >> @shift),
    high_y: drawn(((box.high.y + margin - @middle_y) >> @shift) + 1),
  }
}

spec fn Outlines.of(self, member: Member) -> Area {
  (row, lane) = (member / lanes, member % lanes)
  Area {
    low_x: @x[0][row][lane],
    high_x: @x[1][row][lane],
    low_y: @y[0][row][lane],
    high_y: @y[1][row][lane],
  }
}

spec fn outline_in(groups: [Outlines], door: Int) -> Area {
  require 0 <= door < groups.size * group_size

  groups[door / group_size].of(door % group_size)
}

spec fn Stroke.reading_at(self, x: Int, y: Int) -> Int {
  ((x * @across_x) >> 16) + ((y * @across_y) >> 16)
}

// What `crossed_in` works out for one door.
spec fn Stroke.crosses(self, outline: Area) -> Bool {
  least_x = if @across_x < 0 { outline.high_x } else { outline.low_x }
  least_y = if @across_y < 0 { outline.high_y } else { outline.low_y }
  most_x = if @across_x < 0 { outline.low_x } else { outline.high_x }
  most_y = if @across_y < 0 { outline.low_y } else { outline.high_y }
  outline.low_x <= @high_x
    and outline.high_x >= @low_x
    and outline.low_y <= @high_y
    and outline.high_y >= @low_y
    and @reading_at(least_x, least_y) <= @offset + rounding
    and @reading_at(most_x, most_y) >= @offset - rounding
}

// How much a reading can change along the stroke, before it's cut to its high half.
const most_drift = 2 * 65536

spec fn Stroke.follows(self, chart: Chart, from: Point, to: Point) -> Bool {
  (from_x, to_x) =
    ((from.x - chart.middle_x) >> chart.shift, (to.x - chart.middle_x) >> chart.shift)
  (from_y, to_y) =
    ((from.y - chart.middle_y) >> chart.shift, (to.y - chart.middle_y) >> chart.shift)
  has_no_line = @across_x == 0 and @across_y == 0 and @offset == 0
  has_line = -32767 < min(@low_x, @low_y)
    and max(@high_x, @high_y) < 32766
    and -most_drift <= @across_x * (to_x - from_x) + @across_y * (to_y - from_y) <= most_drift
    and @offset == (@across_x * from_x + @across_y * from_y) >> 16
  @low_x == drawn(min(from_x, to_x))
    and @high_x == drawn(max(from_x, to_x))
    and @low_y == drawn(min(from_y, to_y))
    and @high_y == drawn(max(from_y, to_y))
    and (has_no_line or has_line)
}

proof fn fits_in_bits(a: Size, b: Size, bits: Int) {
  require a < 65536, b < 65536, bits == (a | b).bit_width()
  claim 0 <= bits <= 16 and a < 1 << bits and b < 1 << bits
}

proof fn across_is_square(x: Int, y: Int, bits: Int, across_x: Int, across_y: Int) {
  spec unit = 1 << bits

  require 0 <= bits <= 16, -unit < x < unit, -unit < y < unit
  require across_x == (-y * 16384) >> bits, across_y == (x * 16384) >> bits

  claim -16384 <= across_x <= 16384 and -16384 <= across_y <= 16384
  claim -most_drift <= across_x * x + across_y * y <= most_drift

  product_is_bounded(-y * 16384 - across_x * unit, unit, x, 65536)
  product_is_bounded(x * 16384 - across_y * unit, unit, y, 65536)
}

// Whether the point that's `done` out of `whole` of the way from one number to another is between
// `low` and `high`.
spec fn passes_between(from: Int, to: Int, done: Int, whole: Int, low: Int, high: Int) -> Bool {
  low * whole <= from * whole + done * (to - from) <= high * whole
}

// The ball lags its line by under a millimeter.
proof fn line_passes_near(
  from: Int,
  to: Int,
  speed: Int,
  step: Int,
  length: Int,
  low: Int,
  high: Int,
) {
  spec whole = max(length, 1)

  require 0 <= step <= length <= flight.max_length, flight.is_speed_for(speed, to - from, length)
  require low * fine <= from * fine + speed * step <= high * fine

  claim passes_between(from, to, step, whole, low - 1, high + 1)

  if length > 0 {
    product_is_bounded(step, fine, (to - from) * fine - speed * length, length)
  }
}

// The chart moves a line by under a step.
proof fn chart_passes_near(
  from: Int,
  to: Int,
  done: Int,
  whole: Int,
  low: Int,
  high: Int,
  shift: Int,
) {
  spec unit = 1 << shift
  spec (start, end) = (from >> shift, to >> shift)
  spec (first, last) = ((low - unit) >> shift, ((high + unit) >> shift) + 1)

  require 0 <= shift <= 17, 0 <= done <= whole, whole > 0
  require passes_between(from, to, done, whole, low, high)

  claim passes_between(start, end, done, whole, first, last)
}

proof fn passes_on_chart(from: Int, to: Int, done: Int, whole: Int, low: Int, high: Int) {
  require 0 <= done <= whole, whole > 0, passes_between(from, to, done, whole, low, high)
  claim low <= max(from, to) and min(from, to) <= high
  claim if -32768 <= min(from, to) and max(from, to) <= 32767 {
    passes_between(from, to, done, whole, drawn(low), drawn(high))
  }
}

proof fn corners_straddle(
  stroke: Stroke,
  outline: Area,
  from_x: Int,
  to_x: Int,
  from_y: Int,
  to_y: Int,
  done: Int,
  whole: Int,
) {
  spec (x, y) = (Int(stroke.across_x), Int(stroke.across_y))
  spec least_x = if x < 0 { outline.high_x } else { outline.low_x }
  spec least_y = if y < 0 { outline.high_y } else { outline.low_y }
  spec most_x = if x < 0 { outline.low_x } else { outline.high_x }
  spec most_y = if y < 0 { outline.low_y } else { outline.high_y }
  spec drift = x * (to_x - from_x) + y * (to_y - from_y)

  require 0 <= done <= whole, whole > 0, -most_drift <= drift <= most_drift
  require stroke.offset == (x * from_x + y * from_y) >> 16
  require passes_between(from_x, to_x, done, whole, outline.low_x, outline.high_x)
  require passes_between(from_y, to_y, done, whole, outline.low_y, outline.high_y)

  claim stroke.reading_at(least_x, least_y) <= stroke.offset + rounding
  claim stroke.reading_at(most_x, most_y) >= stroke.offset - rounding

  product_is_bounded(done, whole, drift, most_drift)
  factor_cancels(least_x * x + least_y * y, x * from_x + y * from_y + most_drift, whole)
  factor_cancels(x * from_x + y * from_y - most_drift, most_x * x + most_y * y, whole)
}

proof fn side_is_passed(
  from: Int,
  to: Int,
  speed: Int,
  step: Int,
  length: Int,
  low: Int,
  high: Int,
  middle: Int,
  shift: Int,
) {
  spec (start, end) = ((from - middle) >> shift, (to - middle) >> shift)
  spec first = drawn((low - 1 - (1 << shift) - middle) >> shift)
  spec last = drawn(((high + 1 + (1 << shift) - middle) >> shift) + 1)

  require 0 <= shift <= 17, 0 <= step <= length <= flight.max_length
  require flight.is_speed_for(speed, to - from, length)
  require low * fine <= from * fine + speed * step <= high * fine

  claim first <= drawn(max(start, end)) and drawn(min(start, end)) <= last
  claim if -32768 <= min(start, end) and max(start, end) <= 32767 {
    passes_between(start, end, step, max(length, 1), first, last)
  }

  line_passes_near(from - middle, to - middle, speed, step, length, low - middle, high - middle)
  chart_passes_near(
    from - middle,
    to - middle,
    step,
    max(length, 1),
    low - middle - 1,
    high - middle + 1,
    shift,
  )
  passes_on_chart(
    start,
    end,
    step,
    max(length, 1),
    (low - 1 - (1 << shift) - middle) >> shift,
    ((high + 1 + (1 << shift) - middle) >> shift) + 1,
  )
}

proof fn touched_outline_is_crossed(
  chart: Chart,
  stroke: Stroke,
  box: Bounds,
  radius: Radius,
  course: Course,
  to: Point,
  step: Int,
) {
  spec from = course.from

  require course.leads_to(to), stroke.follows(chart, from, to), 0 <= step <= course.length
  require course.flight().touches(box, radius, step)

  claim stroke.crosses(chart.outline_of(box, radius))

  flight.within_reach_on_each_axis(course.flight(), box, radius, step)
  side_is_passed(
    from.x,
    to.x,
    course.x,
    step,
    course.length,
    box.low.x - radius,
    box.high.x + radius,
    chart.middle_x,
    chart.shift,
  )
  side_is_passed(
    from.y,
    to.y,
    course.y,
    step,
    course.length,
    box.low.y - radius,
    box.high.y + radius,
    chart.middle_y,
    chart.shift,
  )
  if stroke.across_x != 0 or stroke.across_y != 0 or stroke.offset != 0 {
    corners_straddle(
      stroke,
      chart.outline_of(box, radius),
      (from.x - chart.middle_x) >> chart.shift,
      (to.x - chart.middle_x) >> chart.shift,
      (from.y - chart.middle_y) >> chart.shift,
      (to.y - chart.middle_y) >> chart.shift,
      step,
      max(course.length, 1),
    )
  }
}

pub spec fn Doors.is_stroke(self, stroke: Stroke, from: Point, to: Point) -> Bool {
  opaque
  stroke.follows(@chart, from, to)
}

pub spec fn Doors.is_crossed(self, stroke: Stroke, door: Int) -> Bool {
  opaque
  0 <= door < min(@count, @groups.size * group_size) and stroke.crosses(outline_in(@groups, door))
}

pub proof fn touched_door_is_crossed(
  doors: Doors,
  boxes: [Bounds],
  radius: Radius,
  stroke: Stroke,
  course: Course,
  to: Point,
  door: Int,
  step: Int,
) {
  require doors.are_drawn_for(boxes, radius), 0 <= door < boxes.size, 0 <= step <= course.length
  require course.leads_to(to), doors.is_stroke(stroke, course.from, to)
  require course.flight().touches(boxes[door], radius, step)
  claim doors.is_crossed(stroke, door)

  touched_outline_is_crossed(doors.chart, stroke, boxes[door], radius, course, to, step)
}
