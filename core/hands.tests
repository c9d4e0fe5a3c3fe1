import math { tau }
import ./samples { at, everywhere }

fn facing(yaw: u16, feet: Point = at(0, 0, 0)) -> Pose { Pose { position: feet, yaw } }

test "a hand is exact at each quarter turn" (x: Reach, y: Reach, z: Reach) {
  (hand, feet) = (at(x, y, z), at(10, -20, 30))
  expect place_of(hand, facing(0, feet)) == at(10 + x, -20 + y, 30 + z)
  expect place_of(hand, facing(16_384, feet)) == at(10 - y, -20 + x, 30 + z)
  expect place_of(hand, facing(32_768, feet)) == at(10 - x, -20 - y, 30 + z)
  expect place_of(hand, facing(49_152, feet)) == at(10 + y, -20 - x, 30 + z)
}

fn expect_nearest_at_every_heading(hand: Point) {
  (ahead, left) = (F64(hand.x), F64(hand.y))
  for yaw in 0..65_536 by 64 {
    angle = tau * F64(yaw) / 65_536.0
    place = place_of(hand, facing(u16(yaw))) else panic("it's in reach")
    expect (F64(place.x) - (ahead * angle.cos() - left * angle.sin())).abs() < 0.51
    expect (F64(place.y) - (ahead * angle.sin() + left * angle.cos())).abs() < 0.51
    expect place.z == hand.z
  }
}

test "any hand is at the nearest millimeter, at every heading" (x: Reach, y: Reach, z: Reach) {
  expect_nearest_at_every_heading(at(x, y, z))
}

test "so is the longest reach" {
  expect_nearest_at_every_heading(at(each(-3000, 0, 3000), each(-3000, 0, 3000), 3000))
}

test "each of a hand's numbers is limited, and not its place" {
  beyond = each(-3001, 3001, -(1 << 31), (1 << 31) - 1)
  for hand in [at(beyond, 0, 0), at(0, beyond, 0), at(0, 0, beyond)] {
    expect place_of(hand, facing(8192)) is none
  }

  expect place_of(at(3000, 3000, -3000), facing(8192)) == at(0, 4243, -3000)
}

test "a hand can be at the ends of the world, and not beyond them" {
  (corner, out) = each((everywhere.low, -1), (everywhere.high, 1))
  expect place_of(at(0, 0, 0), facing(0, corner)) == corner
  for hand in [at(out, 0, 0), at(0, out, 0), at(0, 0, out)] {
    expect place_of(hand, facing(0, corner)) is none
  }

  expect place_of(at(out, out, 0), facing(32_768, corner))
    == at(corner.x - out, corner.y - out, corner.z)
}
