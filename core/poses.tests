import ./samples { at, box, everywhere }

const hall = Quantizer(box(at(-20_000, -10_000, 0), at(20_000, 10_000, 8000)))

test "a hall keeps every millimeter, heading and stance" (x: u8, heading: Heading, stance: Stance) {
  pose = Pose { position: at(Int(x) * 156 - 20_000, 10_000, 0), yaw: u16(heading * 64), stance }
  from_yaw: u16? = each(none, 0, 32_768)
  packed = hall.pack(pose, from_yaw)
  expect hall.unpack(packed) == pose and packed.is_continuous() == (from_yaw is not none)
}

test "any arena keeps a coordinate inside it, and to within a step" (a: i32, b: i32, c: i32) {
  [low, coordinate, high] = [a, b, c].sorted() else panic("there are three")
  ruler = Ruler(low, high)
  kept = ruler.unpack(ruler.pack(coordinate))
  expect low <= kept <= high
  expect (Int(kept) - coordinate).abs() <= (Int(high) - low) / 65536
}

test nearest_heading {
  31    => 0
  32    => 1
  65503 => 1023
  65504 => 0
}

test "a move is blended, a turn goes the short way, and a stance is held" {
  earlier = hall.pack(Pose { position: at(0, 100, 0), yaw: 65536 - 640, stance: 1 }, none)
  later = hall.pack(Pose { position: at(100, -100, 40), yaw: 1920, stance: 2 }, 65536 - 640)
  expect hall.between(earlier, later, 0) == hall.unpack(earlier)
  expect hall.between(earlier, later, whole_weight / 4)
    == Pose { position: at(25, 50, 10), yaw: 0, stance: 1 }
}

test "a player who jumps, leaves or arrives does so all at once" (weight: Weight) {
  here = Pose { position: at(0, 0, 0) }
  there = Pose { position: at(9000, 0, 0), yaw: 16384 }
  expect hall.between(hall.pack(here, 0), hall.pack(there, none), weight) == here
  expect hall.between(hall.pack(here, 0), absent, weight) == here
  expect hall.between(absent, hall.pack(there, none), weight) is none
}

test "a move across the largest arena stays inside it" (weight: Weight) {
  world = Quantizer(everywhere)
  earlier = world.pack(Pose { position: everywhere.high }, none)
  later = world.pack(Pose { position: everywhere.low }, 0)
  expect world.between(earlier, later, weight)?.position.x
    == i32((1 << 31) - 65536 - 65535 * weight)
}
