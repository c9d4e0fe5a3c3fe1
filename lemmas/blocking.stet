// Why `first_touch` finds the first closed door that the ball touches, though it tries so few.

part of rewind

spec fn History.is_slot_at(self, slot: Int, time: Int) -> Bool {
  @timeline.can_rewind_to(time) and slot == @timeline.slot_of(@timeline.frame_at(time))
}

// Whether this comes no later than a touch of that door at that step.
spec fn Nearest.is_by_door(self, door: Int, step: Int) -> Bool {
  @distance < step or (@distance == step and @obstacle is :door(own) and own <= door)
}

spec fn Nearest.is_nothing_or_door_below(self, limit: Int) -> Bool {
  @obstacle is :nothing or (@obstacle is :door(door) and door < limit)
}

// Whether what was found is a door that the ball really touches, or else nothing.
spec fn History.is_door_or_nothing(self, nearest: Nearest, time: Int, course: Course) -> Bool {
  if nearest.obstacle is :nothing { return nearest.distance == course.length }
  nearest.obstacle is :door(door)
    and nearest.distance <= course.length
    and @hits_door(time, course, door, nearest.distance)
}

// Whether just that many doors have been tried.
spec fn History.has_tried_doors(
  self,
  nearest: Nearest,
  time: Int,
  course: Course,
  count: Int,
) -> Bool {
  nearest.is_nothing_or_door_below(count) and every door in 0..count {
    every step: Distance {
      if @hits_door(time, course, door, step) { nearest.is_by_door(door, step) }
    }
  }
}

// Whether the door is closed in that slot, and is within reach of the space along every axis.
spec fn History.is_door_near(self, slot: Int, door: Int, space: Bounds, reach: Int) -> Bool {
  @settings.doors.get(door) is some(box)
    and @door_states.is_closed(slot, door)
    and box.low.x - reach <= space.high.x
    and space.low.x <= box.high.x + reach
    and box.low.y - reach <= space.high.y
    and space.low.y <= box.high.y + reach
    and box.low.z - reach <= space.high.z
    and space.low.z <= box.high.z + reach
}

proof fn hit_door_is_real(history: History, time: Int, course: Course, door: Int, step: Int) {
  about history.hits_door(time, course, door, step)
  claim if history.hits_door(time, course, door, step) {
    0 <= door < history.settings.doors.size and 0 <= step <= course.length
  }
}

proof fn hit_door_is_crossed(
  history: History,
  time: Int,
  course: Course,
  to: Point,
  stroke: Stroke,
  door: Int,
  step: Int,
) {
  require course.leads_to(to), history.doors.is_stroke(stroke, course.from, to)
  claim if history.hits_door(time, course, door, step) {
    history.is_closed_at(time, door) and history.doors.is_crossed(stroke, door)
  }

  if history.hits_door(time, course, door, step) {
    (boxes, radius) = (history.settings.doors, history.settings.ball_radius)
    doors.touched_door_is_crossed(history.doors, boxes, radius, stroke, course, to, door, step)
  }
}

proof fn first_hit_on_door(
  history: History,
  time: Int,
  course: Course,
  door: Size,
  found: Distance?,
) {
  spec radius = history.settings.ball_radius

  require door < history.settings.doors.size, history.is_closed_at(time, door)
  require course.flight().first_touches(history.settings.doors[door], radius, course.length, found)

  claim if found is some(step) { history.hits_door(time, course, door, step) }
  claim every step: Distance {
    if history.hits_door(time, course, door, step) { found is some(first) and first <= step }
  }
}

proof fn hit_door_is_on_floor(
  history: History,
  time: Int,
  course: Course,
  to: Point,
  door: Int,
  step: Int,
) {
  spec ground = history.whereabouts.floor

  require course.leads_to(to), history.hits_door(time, course, door, step)

  claim if ground.cell_of(course.from, to) is some(cell) { history.door_floor.has(cell) }

  (box, radius) = (history.settings.doors[door], history.settings.ball_radius)
  (area, x, y) = (Area.around(box.low, box.high, radius), course.x_at(step), course.y_at(step))
  flight.within_reach_on_each_axis(course.flight(), box, radius, step)
  flight.stays_between_ends(course, to, step)
  floor.stretch_is_found(history.door_floor, ground, area, course.from, to, x, y)
}

proof fn no_door_is_hit(history: History, time: Int, course: Course, to: Point) {
  require course.leads_to(to)
  require history.whereabouts.floor.cell_of(course.from, to) is some(cell)
    and not history.door_floor.has(cell)
  claim every door: Size {
    every step: Distance { not history.hits_door(time, course, door, step) }
  } by {
    hit_door_is_on_floor(history, time, course, to, door, step)
  }
}

internal proof fn entered_door_is_hit(
  history: History,
  time: Int,
  course: Course,
  to: Point,
  door: Int,
  point: Midstep,
) {
  spec settings = history.settings

  require course.leads_to(to), history.enters_door(time, course, door, point)

  claim history.hits_door(time, course, door, point.nearest_step())

  flight.course_is_steady(course, to)
  flight.entering_touches(course.flight(), settings.doors[door], settings.ball_radius, point)
}
