// Picks out the boxes of a body that a flight passes close to, several at once. It may pick one
// that the ball misses, but it never leaves out one that the ball touches.

import ./flight { Flight, Radius, fine, fine_bits }
import ./space { Bounds }

pub const parts_at_once = 4

type Row = [i32; parts_at_once]

// Some of one stance's boxes. Their middles and half sizes are in half millimeters, and their
// heights have the ball's radius added. `present` has a bit for each lane that holds a box.
pub type Parts {
  middle_x: Row,
  middle_y: Row,
  half_x: Row,
  half_y: Row,
  bottom: Row,
  top: Row,
  present: u8,
}

pub fn parts_of(boxes: [Bounds], radius: Radius) -> List<Parts> {
  List.filled_by(boxes.size.ceil_div(parts_at_once), chunk => {
    none_yet = [i32(0); parts_at_once]
    var parts = Parts {
      middle_x: none_yet,
      middle_y: none_yet,
      half_x: none_yet,
      half_y: none_yet,
      bottom: none_yet,
      top: none_yet,
      present: 0,
    }

    for k, box in boxes[chunk * parts_at_once..].first_items(parts_at_once) {
      (parts.middle_x[k], parts.half_x[k]) = (box.low.x + box.high.x, box.high.x - box.low.x)
      (parts.middle_y[k], parts.half_y[k]) = (box.low.y + box.high.y, box.high.y - box.low.y)
      (parts.bottom[k], parts.top[k]) = (i32(box.low.z - radius), i32(box.high.z + radius))
      parts.present |= u8(1) << k
    }

    parts
  })
}

// Has a bit for each box that the flight's line passes close to, both from above and from the side.
// The flight is as the player sees it, and `reach` is how far from the feet it can touch them.
pub inline fn Parts.near(self, seen: Flight, radius: Radius, reach: u32) -> u8 {
  (x, y, z) = (seen.x.start >> fine_bits, seen.y.start >> fine_bits, seen.z.start >> fine_bits)
  (speed_x, speed_y) = (i32(seen.x.speed), i32(seen.y.speed))

  // Neither of these changes along the line.
  offset = 2 * (x * speed_y - y * speed_x)
  level = i32((seen.x.speed * seen.x.speed + seen.y.speed * seen.y.speed) >> fine_bits)
  height = z * level - ((x * speed_x + y * speed_y) >> fine_bits) * seen.z.speed

  side_margin = 2 * (radius + 3) * fine
  height_margin = seen.z.speed.abs() * (Int(reach) + 8) + 4 * fine
  var near: u8 = 0
  for k in 0..parts_at_once {
    aside = Int(@middle_x[k]) * speed_y - Int(@middle_y[k]) * speed_x - offset
    width = Int(@half_x[k]) * speed_y.abs() + Int(@half_y[k]) * speed_x.abs() + side_margin
    is_near = (aside.abs() <= width)
      & (Int(@bottom[k]) * level <= height + height_margin)
      & (Int(@top[k]) * level >= height - height_margin)
    near |= if is_near { u8(1) << k } else { 0 }
  }

  near & @present
}
