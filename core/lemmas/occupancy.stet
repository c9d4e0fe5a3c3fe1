// Why a member is found by every course that passes over what was marked for them.

part of occupancy

proof fn columns_keep_order(side: Columns, a: Int, b: Int) {
  require a <= b
  claim side.column_of(a) <= side.column_of(b)
}

pub proof fn covers_less(masks: Occupancy, grid: Grid, member: Member, area: Area, less: Area) {
  require masks.covers(grid, member, area), area.has_all_of(less)
  claim masks.covers(grid, member, less)

  // A smaller area starts in no earlier column, and ends in no later one.
  columns_keep_order(grid.x, area.low_x, less.low_x)
  columns_keep_order(grid.x, less.high_x, area.high_x)
  columns_keep_order(grid.y, area.low_y, less.low_y)    // It starts no earlier along y either,
  columns_keep_order(grid.y, less.high_y, area.high_y)  // and ends no later.
}

proof fn runs_overlap(side: Columns, start: i32, change: Int, low: Int, high: Int, place: Int) {
  require -flight.max_length <= change <= flight.max_length
  require low <= place <= high, start + min(change, 0) <= place <= start + max(change, 0)
  claim side.column_of(low) <= side.run_from(start, change).last
  claim side.run_from(start, change).first <= side.column_of(high)
}

pub proof fn course_is_found(
  masks: Occupancy,
  grid: Grid,
  member: Member,
  area: Area,
  course: Course,
  step: Distance,
  steps: Distance,
) {
  require masks.covers(grid, member, area), area.has(course.x_at(step), course.y_at(step))
  require step <= steps
  claim masks.overlapping(grid.footprint_of(course, steps)).has(member)

  flight.moves_one_way(course.x, step, steps)
  flight.moves_one_way(course.y, step, steps)
  runs_overlap(
    grid.x,
    course.from.x,
    moved(course.x, steps),
    area.low_x,
    area.high_x,
    course.x_at(step),
  )
  runs_overlap(
    grid.y,
    course.from.y,
    moved(course.y, steps),
    area.low_y,
    area.high_y,
    course.y_at(step),
  )
  unfold masks.covers(grid, member, area)
}

pub proof fn place_is_found(
  masks: Occupancy,
  grid: Grid,
  member: Member,
  area: Area,
  space: Bounds,
  x: Int,
  y: Int,
) {
  spec under = Area.around(space.low, space.high, 0)

  require masks.covers(grid, member, area), area.has(x, y), under.has(x, y)

  claim masks.overlapping(grid.footprint(space.low, space.high, 0)).has(member)

  // Two runs that share a place each start in no later column than the other ends in.
  columns_keep_order(grid.x, area.low_x, under.high_x)
  columns_keep_order(grid.x, under.low_x, area.high_x)
  columns_keep_order(grid.y, area.low_y, under.high_y)
  columns_keep_order(grid.y, under.low_y, area.high_y)  // Each of the four sides keeps its order.
  unfold masks.covers(grid, member, area)
}
