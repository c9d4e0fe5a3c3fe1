import ./samples { at, box }

test "storing never grows the ring, and leaves room to read a whole group from the last row" {
  var roster = Roster(Quantizer(box(at(0, 0, 0), at(999, 999, 1))), 8, 3)
  for tick in 0..100 {
    player = Player { pose: Pose { position: at(tick, 0, 0) }, generation: 0 }
    _ = roster.store(tick % 8, tick, [none, none, player])
  }

  expect roster.postures.size == 8 * 3 and roster.spots.size == 8 * 3 + group_size
  expect roster.spots_from(7, 2)[0] == roster.packed(7, 2).spot
  expect roster.quantizer.unpack(roster.packed(7, 2))?.position == at(95, 0, 0)
}
