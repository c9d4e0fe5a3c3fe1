// Why a stretch that passes over a marked area is never cleared.

part of floor

pub proof fn covers_less(mask: FloorMask, floor: Floor, area: Area, less: Area) {
  require mask.covers(floor, area), area.has_all_of(less)
  claim mask.covers(floor, less)
}

pub proof fn stretch_is_found(
  mask: FloorMask,
  floor: Floor,
  area: Area,
  from: Point,
  to: Point,
  x: Int,
  y: Int,
) {
  require mask.covers(floor, area), area.has(x, y), Area.around(from, to, 0).has(x, y)
  claim if floor.cell_of(from, to) is some(cell) { mask.has(cell) }
}
