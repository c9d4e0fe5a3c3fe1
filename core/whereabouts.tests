import ./samples { at, box }

fn yard(frames: Int) -> Settings {
  Settings {
    arena: box(at(0, 0, 0), at(63_999, 63_999, 1)),
    players: 1,
    stances: [[box(at(-30, -40, 0), at(30, 40, 1))]],
    doors: [],
    ball_radius: 0,
    frames,
    rewind_limit: 0,
  }
}

fn is_found(places: Whereabouts, slot: Size, x: Int, y: Int) -> Bool {
  spot = at(x, y, 0)
  cell = places.floor.cell_of(spot, spot) else panic("it's in the yard")
  course = Course.between(spot, spot) else panic("it has no length")
  places.is_anyone_near(slot, cell) and places.near(slot, 0, course, 0).has(0)
}

test "a runner is found for as long as the ring has their frame, and is forgotten later" {
  (frames, stride) = (each(2, 32, 33, 34, 70), each(70, 300))
  var places = Whereabouts(yard(frames)), trail = List<poses.Packed>()
  for frame in 0..200 {
    pose = poses.Pose { position: at(frame * stride, 500, 0) }
    trail.push(places.quantizer.pack(pose, if frame > 0 { pose.yaw } else { none }))
    (before, now) = (trail[max(frame - 1, 0)], trail[frame])
    places.add(
      Row { slot: max(frame - 1, 0) % frames, spots: [before.spot], postures: [before.posture] },
      Row { slot: frame % frames, spots: [now.spot], postures: [now.posture] },
    )

    oldest = max(frame - frames + 1, 0)
    expect is_found(places, frame % frames, frame * stride, 550)
    expect frame == 0 or is_found(places, oldest % frames, (oldest + 1) * stride - 1, 550)
  }

  expect not is_found(places, 199 % frames, 100 * stride, 500)
  expect places.covers.size == frames and places.floors.size <= 4 and places.masks.size <= 4
}
