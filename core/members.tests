test "a set gives up its members in order" (low: u64, high: u64, left_out: i16) {
  set = Members { low, high }
  var rest = set.without(left_out), rebuilt = nobody
  for member in 0..group_size {
    if set.has(member) { rebuilt.add(member) }
    if set.has(member) and member != left_out { expect rest.pop() == member }
  }

  expect rest.pop() is none
  expect set.count() == List.filled_by(group_size, member => set.has(member)).count(has => has)
  expect rebuilt == set and Members.of(member => set.has(member)) == set
}

test "the least member is found by its key, and then by its number" {
  set = Members.of(member => [3, 64, 70, 127].has(member))
  expect set.least_by(member => u32(200 - member)) == 127
  expect set.least_by(member => u32(Int(member < 64))) == 64
  expect set.least_by(_ => u32.max_value()) == 3
}
