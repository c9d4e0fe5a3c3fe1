// Which doors were closed in each slot of the ring.

import ./lemmas/arithmetic { row_is_inside, rows_are_apart }
import ./members { Member, Members, group_size, groups_of }

pub type DoorStates {
  pub readonly slots: Size,
  pub readonly doors: Size,
  groups: List<Members>,  // A row for each slot, with a bit for each door.
}
  claim @groups.size == @slots * groups_of(@doors)

  // The bits after the last door are never set.
  claim every slot in 0..@slots {
    every door in @doors..groups_of(@doors) * group_size { not @is_closed(slot, door) }
  }

pub spec fn DoorStates.is_closed(self, slot: Int, door: Int) -> Bool {
  door >= 0
    and @groups.get(slot * groups_of(@doors) + door / group_size) is some(group)
    and group.has(door % group_size)
}

pub fn DoorStates.new(slots: Size, doors: Size) -> DoorStates {
  claim result.slots == slots and result.doors == doors

  DoorStates { slots, doors, groups: List.filled(slots * groups_of(doors), members.nobody) }
}

pub fn DoorStates.store(edit self, slot: Size, closed: [Bool]) {
  require slot < @slots, closed.size == @doors
  claim @slots == old @slots and @doors == old @doors
  claim every door, is_closed in closed { @is_closed(slot, door) == is_closed }
  claim every other in 0..@slots {
    other == slot
      or every door in 0..@doors { @is_closed(other, door) == (old self).is_closed(other, door) }
  }

  claim never panics

  count = groups_of(closed.size)
  proof row_is_inside(slot, @slots, count)
  for group in 0..count {
    invariant @groups.size == old @groups.size
    invariant every done in 0..group * group_size {
      @groups[slot * count + done / group_size].has(done % group_size) == (closed.get(done) == true)
    }

    invariant every at in 0..@groups.size {
      slot * count <= at < slot * count + count or @groups[at] == (old @groups)[at]
    }

    @groups[slot * count + group] =
      Members.of(member => closed.get(group * group_size + member) == true)
  }

  prove every other in 0..@slots {
    other == slot or every door in 0..count * group_size {
      @is_closed(other, door) == (old self).is_closed(other, door)
    }
  } by {
    rows_are_apart(slot, other, count)
  }
}

// The closed doors of one group.
pub fn DoorStates.closed_in(self, slot: Size, group: Size) -> Members {
  proved require slot < @slots, group < groups_of(@doors)
  claim every member: Member {
    result.has(member) == @is_closed(slot, group * group_size + member)
  }

  claim every member: Member {
    if result.has(member) { group * group_size + member < @doors }
  }

  claim never panics

  @groups[slot * groups_of(@doors) + group]
}
