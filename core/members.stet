// Players and doors are looked at in groups, and this is a set of one group's members.

import masks

pub const group_size = 128

pub type Member = Int where 0 <= it < group_size

// A bit for each member, from the lowest bit of `low`.
pub data Members { low: u64, high: u64 }

pub const nobody = Members { low: 0, high: 0 }

pub fn groups_of(count: Size) -> Size { (count + group_size - 1) / group_size }

pub inline fn Members.of(is_in: fn(Member) -> Bool) -> Members {
  claim every member: Member { result.has(member) == is_in(member) }

  Members { low: masks.bitmask_x64(k => is_in(k)), high: masks.bitmask_x64(k => is_in(64 + k)) }
}

pub inline fn Members.is_empty(self) -> Bool {
  claim result == (self == nobody)
  claim every member: Member {
    if result { not @has(member) }
  }

  (@low | @high) == 0
}

pub inline fn Members.count(self) -> Size { @low.count_ones() + @high.count_ones() }

pub inline fn Members.has(self, member: Member) -> Bool {
  (((if member < 64 { @low } else { @high }) >> (member % 64)) & 1) == 1
}

pub inline fn Members.add(edit self, member: Member) {
  claim every other: Member { @has(other) == (other == member or (old self).has(other)) }

  if member < 64 { @low |= u64(1) << member } else { @high |= u64(1) << (member - 64) }
}

pub inline fn Members.among(self, others: Members) -> Members {
  claim every member: Member { result.has(member) == (@has(member) and others.has(member)) }

  Members { low: @low & others.low, high: @high & others.high }
}

// This goes down whenever a member is taken out.
pub spec fn Members.as_number(self) -> Int { Int(@low) + @high }

// A number that's outside the group changes nothing.
pub inline fn Members.without(self, number: Int) -> Members {
  claim every member: Member { result.has(member) == (@has(member) and member != number) }
  claim if 0 <= number < group_size and @has(number) { result.as_number() < @as_number() }

  (half, others) = (number >> 6, ~(u64(1) << (number & 63)))
  Members {
    low: if half == 0 { @low & others } else { @low },
    high: if half == 1 { @high & others } else { @high },
  }
}

// Takes out the lowest member. Which half that's in would be hard to predict, so there's no branch
// on it.
pub inline fn Members.pop(edit self) -> Member? {
  claim (result is none) == (old self).is_empty()
  claim if result is some(member) {
    (old self).has(member) and @as_number() < (old self).as_number()
  }

  claim every other: Member { @has(other) == ((old self).has(other) and result != other) }

  claim every other: Member {
    if (old self).has(other) { result is some(member) and member <= other }
  }

  if @is_empty() { return none }
  is_high = Int(@low == 0)
  member = masks.first_set_bit(@low) + is_high * masks.first_set_bit(@high)
  spec high = @high
  (@low, @high) = (masks.clear_first_set_bit(@low), @high & (@high -% u64(is_high)))
  prove @high == if is_high == 1 { masks.clear_first_set_bit(high) } else { high }

  member
}

// The member with the lowest key, or the lowest of those if several have it.
pub inline fn Members.least_by(self, key_of: fn(Member) -> u32) -> Member {
  require not @is_empty()
  claim @has(result)
  claim every member: Member {
    if @has(member) { key_of(result) <= key_of(member) }
  }

  var others = copy self, least: Size = 1 << 56
  while others.pop() is some(member) {
    invariant every other: Member {
      if others.has(other) { @has(other) }
    }

    invariant if least == 1 << 56 {
      others == self
    } else {
      @has(least % group_size) and key_of(least % group_size) == least / group_size
    }

    invariant every done: Member {
      if @has(done) and not others.has(done) { least / group_size <= key_of(done) }
    }

    decreases others.as_number()

    least = min(least, Int(key_of(member)) * group_size + member)
  }

  least % group_size
}
