// The players' packed poses in each slot of the ring.

import ./members { group_size }
import ./poses { Packed, Pose, Posture, Quantizer, Spot, short_turn }

// A player in one frame. Change `generation` whenever they teleport or respawn, or someone else
// takes their number: two poses are only blended if their generations are equal. It's a count and
// not a flag so that a jump isn't lost along with a frame that was skipped or rejected.
pub data Player { pose: Pose, generation: Int }

// Whether the short way to the later entry's yaw is toward higher yaw.
pub spec fn Player.turns_up_to(self, later: Player) -> Bool {
  short_turn(@pose.yaw, later.pose.yaw) >= 0
}

// One frame's packed poses, with an entry for each player.
pub data Row { slot: Size, spots: [Spot], postures: [Posture] }

pub spec fn Row.packed(self, player: Int) -> Packed {
  require 0 <= player < min(@spots.size, @postures.size)

  Packed { spot: @spots[player], posture: @postures[player] }
}

pub type Roster {
  pub readonly quantizer: Quantizer,
  pub readonly slots: Size,
  pub readonly players: Size,
  pub readonly newest: List<Player?>,  // The frame that was stored last, as it was given.

  // Each of these has a row for each slot.
  spots: List<Spot>,  // There's room at the end to read a whole group from the last row.
  postures: List<Posture>,
}
  claim @postures.size == @slots * @players
    and @spots.size == @postures.size + group_size
    and @newest.size == @players

// What a slot holds for a player.
pub spec fn Roster.entry(self, slot: Int, player: Int) -> Packed {
  at = slot * @players + player
  Packed {
    spot: @spots.get(at) else poses.absent.spot,
    posture: @postures.get(at) else poses.absent.posture,
  }
}

// How a player is stored, given their entry in the frame before.
pub spec fn Roster.is_stored(
  self,
  slot: Int,
  number: Int,
  entry: Player?,
  before: Player?,
) -> Bool {
  packed = @entry(slot, number)
  if entry is some(player) {
    packed.is_continuous() == (before?.generation == player.generation)
      and (if packed.is_continuous() and before is some(last) {
        packed.has_turned_up() == last.turns_up_to(player)
      })
      and @quantizer.keeps(player.pose, packed)
  } else {
    packed == poses.absent
  }
}

pub fn Roster.new(quantizer: Quantizer, slots: Size, players: Size) -> Roster {
  claim result.quantizer == quantizer and result.slots == slots and result.players == players

  Roster {
    quantizer,
    slots,
    players,
    newest: List.filled(players, none),
    spots: List.filled(slots * players + group_size, poses.absent.spot),
    postures: List.filled(slots * players, poses.absent.posture),
  }
}

pub fn Roster.store(edit self, slot: Size, players: [Player?]) {
  require slot < @slots, players.size == @players
  proved require every entry in players {
    if entry is some(player) { @quantizer.arena().has(player.pose.position) }
  }

  claim @quantizer == old @quantizer and @slots == old @slots and @players == old @players
  claim every number, entry in players {
    @is_stored(slot, number, entry, (old @newest)[number]) and @newest[number] == entry
  }

  claim every other in 0..@slots {
    other == slot
      or every player in 0..@players { @entry(other, player) == (old self).entry(other, player) }
  }

  claim never panics

  first = slot * @players
  for number, entry in players {
    packed = if entry is some(player) {
      before = @newest[number]
      from_yaw = if before?.generation == player.generation { before?.pose.yaw } else { none }
      @quantizer.pack(player.pose, from_yaw)
    } else {
      poses.absent
    }

    @spots[first + number] = packed.spot
    @postures[first + number] = packed.posture
    @newest[number] = entry
  }
}

pub fn Roster.packed(self, slot: Size, player: Size) -> Packed {
  proved require slot < @slots, player < @players
  claim result == @entry(slot, player)
  claim never panics

  at = slot * @players + player
  Packed { spot: @spots[at], posture: @postures[at] }
}

pub fn Roster.row(self, slot: Size) -> Row {
  proved require slot < @slots
  claim result.slot == slot and result.spots.size == @players and result.postures.size == @players
  claim every player in 0..@players { result.packed(player) == @entry(slot, player) }
  claim never panics

  Row {
    slot,
    spots: @spots[slot * @players..][..@players],
    postures: @postures[slot * @players..][..@players],
  }
}

// A whole group's spots, from that player on. Those after the last player mean nothing.
pub inline fn Roster.spots_from(self, slot: Size, first: Size) -> [Spot] {
  proved require slot < @slots, first < @players
  claim result.size == group_size
  claim every member in 0..group_size { result[member] == @entry(slot, first + member).spot }
  claim never panics

  @spots[slot * @players + first..][..group_size]
}
