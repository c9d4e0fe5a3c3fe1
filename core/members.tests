test "a set gives up its members in order" (low: u64, high: u64, left_out: i16) {
  set = Members { low, high }
  var rest = set.without(left_out), rebuilt = nobody
  for member in 0..group_size {
    if set.has(member) { rebuilt.add(member) }
    if set.has(member) and member != left_out { expect rest.pop() == member }
  }

  expect rest.pop() is none
  expect rebuilt == set and Members.of(member => set.has(member)) == set
}
