test "storing never grows the ring, and sets no bit after the last door" {
  var states = DoorStates(8, 1)
  for tick in 0..100 { states.store(tick % 8, [true]) }
  expect states.groups.size == 8 and states.closed_in(7, 0) == Members { low: 1, high: 0 }
}
