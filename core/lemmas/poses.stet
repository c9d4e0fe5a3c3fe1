// How far a player's feet can be from where a lattice puts their spot.

part of poses

proof fn side_is_near_spot(ruler: Ruler, finer_by: Shift, a: i16, b: i16, place: Int) {
  spec steps = (max(Int(a) - b, Int(b) - a) >> finer_by) + 1
  spec most = steps * (1 << (ruler.shift + finer_by))

  require ruler.at(a) < ruler.high + (1 << ruler.shift), ruler.shift + finer_by <= 16
  require min(ruler.unpack(a), ruler.unpack(b)) <= place <= max(ruler.unpack(a), ruler.unpack(b))

  claim -most <= place - (ruler.at(0) + a * (1 << ruler.shift)) <= most

  mul_monotonic(max(max(Int(a) - b, Int(b) - a), 1), steps * (1 << finer_by), 1 << ruler.shift)
  prove steps * (1 << finer_by) * (1 << ruler.shift) == most
}

proof fn octagon_is_wider(x: Int, y: Int) {
  require x >= 0, y >= 0
  claim is_no_longer(x, y, max(x, y) + min(x, y) / 2 + 1)
}

pub proof fn feet_are_near_spot(quantizer: Quantizer, a: Spot, b: Spot, feet: Point) {
  spec lattice = quantizer.lattice()
  spec apart = lattice.steps_between(a, b) * (1 << lattice.shift)

  require quantizer.has(a), quantizer.area_between(a, b, 0).has(feet.x, feet.y)

  claim is_no_longer(feet.x - lattice.x_of(a), feet.y - lattice.y_of(a), apart)

  x = (max(Int(a.x) - b.x, Int(b.x) - a.x) >> lattice.x_finer_by) + 1
  y = (max(Int(a.y) - b.y, Int(b.y) - a.y) >> lattice.y_finer_by) + 1
  unit = 1 << lattice.shift
  side_is_near_spot(quantizer.x, lattice.x_finer_by, a.x, b.x, feet.x)
  side_is_near_spot(quantizer.y, lattice.y_finer_by, a.y, b.y, feet.y)
  octagon_is_wider(x, y)
  length_scales(x, y, lattice.steps_between(a, b), unit)
  length_is_bounded(
    feet.x - lattice.x_of(a),
    feet.y - lattice.y_of(a),
    x * unit,
    y * unit,
    apart,
    apart,
  )
}

proof fn near_steps_unpack_near(ruler: Ruler, shift: Shift, a: i16, b: i16, most: Size) {
  require ruler.shift <= shift, -(most >> shift) <= a - b <= most >> shift
  claim -most <= ruler.unpack(a) - ruler.unpack(b) <= most
}

pub proof fn near_spots_unpack_near(quantizer: Quantizer, mark: Spot, spot: Spot, most: Size) {
  spec shift = quantizer.lattice().shift
  spec feet = quantizer.point_over(spot)

  require -(most >> shift) <= spot.x - mark.x <= most >> shift
  require -(most >> shift) <= spot.y - mark.y <= most >> shift

  claim quantizer.area_between(mark, mark, most).has(feet.x, feet.y)

  near_steps_unpack_near(quantizer.x, shift, spot.x, mark.x, most)
}

// Each end of a turn is off by half a heading at most, and the blend's own rounding adds as much.
pub proof fn blend_has_turned(
  pose: Pose,
  from: Pose,
  to: Pose,
  first: Int,
  second: Int,
  weight: Weight,
) {
  spec is_up = short_turn(first, second) >= 0

  require 0 <= first < 65536, 0 <= second < 65536
  require from.has_yaw_near(first),
    to.has_yaw_near(second),
    pose.is_blend_of(from, to, is_up, weight)

  claim pose.has_turned(first, second, weight)

  (early, late) = (short_turn(first, from.yaw), short_turn(second, to.yaw))
  (whole, part) =
    (headings_between(from.yaw, to.yaw, is_up), headings_between(from.yaw, pose.yaw, is_up))
  prove whole * 64 == short_turn(first, second) + late - early
  prove -32 * whole_weight <= early * (whole_weight - weight) + late * weight <= 32 * whole_weight
}
