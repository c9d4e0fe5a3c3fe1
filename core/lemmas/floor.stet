// Why a stretch that passes over a marked area is never cleared.

part of floor

proof fn cells_keep_order(axis: Axis, a: Int, b: Int) {
  spec from = min(max(a - axis.low, 0), axis.span)
  spec to = min(max(b - axis.low, 0), axis.span)

  require a <= b

  claim 0 <= axis.cell_near(a) <= axis.cell_near(b) < cells
  claim 0 <= to * axis.scale < cells << scale_bits

  mul_nonnegative(from, axis.scale)
  mul_monotonic(from, to, axis.scale)
  mul_monotonic(to, axis.span, axis.scale)
}

pub proof fn covers_less(mask: FloorMask, floor: Floor, area: Area, less: Area) {
  require mask.covers(floor, area), area.has_all_of(less)
  claim mask.covers(floor, less)

  cells_keep_order(floor.x, 2 * area.low_x - longest_stretch, 2 * less.low_x - longest_stretch)
  cells_keep_order(floor.x, 2 * less.high_x + longest_stretch, 2 * area.high_x + longest_stretch)
  cells_keep_order(floor.y, 2 * area.low_y - longest_stretch, 2 * less.low_y - longest_stretch)
  cells_keep_order(floor.y, 2 * less.high_y + longest_stretch, 2 * area.high_y + longest_stretch)
  unfold mask.covers(floor, area)
  unfold mask.covers(floor, less)
}

pub proof fn stretch_is_found(
  mask: FloorMask,
  floor: Floor,
  area: Area,
  from: Point,
  to: Point,
  x: Int,
  y: Int,
) {
  require mask.covers(floor, area), area.has(x, y), Area.around(from, to, 0).has(x, y)
  claim if floor.cell_of(from, to) is some(cell) { mask.has(cell) }

  if floor.cell_of(from, to) is some(cell) {
    cells_keep_order(floor.x, 2 * area.low_x - longest_stretch, from.x + to.x)
    cells_keep_order(floor.x, from.x + to.x, 2 * area.high_x + longest_stretch)
    cells_keep_order(floor.y, 2 * area.low_y - longest_stretch, from.y + to.y)
    cells_keep_order(floor.y, from.y + to.y, 2 * area.high_y + longest_stretch)
    prove floor.is_near(cell, area)
    unfold mask.covers(floor, area)
  }
}
