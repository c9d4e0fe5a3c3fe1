// The players' packed poses in each slot of the ring.

import ./members { group_size }
import ./poses { Packed, Pose, Posture, Quantizer, Spot, short_turn }
import ./space { Area, Bounds, Point }
import ./timeline { Time }

// A player in one frame. Change `generation` whenever they teleport or respawn, or someone else
// takes their number: two poses are only blended if their generations are equal. It's a count and
// not a flag so that a jump isn't lost along with a frame that was skipped or rejected.
pub data Player { pose: Pose, generation: Int }

// Whether the short way to the later entry's yaw is toward higher yaw.
pub spec fn Player.turns_up_to(self, later: Player) -> Bool {
  short_turn(@pose.yaw, later.pose.yaw) >= 0
}

spec fn is_inside(point: Point, box: Bounds) -> Bool {
  Area.around(box.low, box.high, 0).has(point.x, point.y) and box.low.z <= point.z <= box.high.z
}

spec fn is_stray(entry: Player?, arena: Bounds) -> Bool {
  entry is some(player) and not is_inside(player.pose.position, arena)
}

// What a frame's entry counts as. A player whose feet are outside the arena isn't in play.
pub spec fn in_play(entry: Player?, arena: Bounds) -> Player? {
  if is_stray(entry, arena) { none } else { entry }
}

// How many of a frame's players were outside the arena, and the lowest of their numbers.
pub data LeftOut { count: Size, lowest: Size? }

pub spec fn LeftOut.is_for(self, players: [Player?], arena: Bounds) -> Bool {
  @count == players.count(entry => is_stray(entry, arena))
    and (every number in 0..min(@lowest else players.size, players.size) {
      not is_stray(players[number], arena)
    })
    and if @lowest is some(number) { number < players.size and is_stray(players[number], arena) }
}

// One frame's packed poses, with an entry for each player.
pub data Row { slot: Size, spots: [Spot], postures: [Posture] }

pub spec fn Row.packed(self, player: Int) -> Packed {
  require 0 <= player < min(@spots.size, @postures.size)

  Packed { spot: @spots[player], posture: @postures[player] }
}

pub type Roster {
  pub readonly quantizer: Quantizer,
  pub readonly slots: Size,
  pub readonly players: Size,
  pub readonly newest: List<Player?>,  // Who was in play in the last frame, as they were given.

  // For each of those, the time of the frame in which they arrived, jumped or took the number. It
  // may have left the ring long ago.
  pub readonly arrivals: List<Time?>,

  // Each of these has a row for each slot.
  spots: List<Spot>,  // There's room at the end to read a whole group from the last row.
  postures: List<Posture>,
}
  claim @postures.size == @slots * @players
    and @spots.size == @postures.size + group_size
    and @newest.size == @players
    and @arrivals.size == @players
  claim every number in 0..@players { (@arrivals[number] is none) == (@newest[number] is none) }

// What a slot holds for a player.
pub spec fn Roster.entry(self, slot: Int, player: Int) -> Packed {
  at = slot * @players + player
  Packed {
    spot: @spots.get(at) else poses.absent.spot,
    posture: @postures.get(at) else poses.absent.posture,
  }
}

// How a player is stored, given their entry in the frame before.
pub spec fn Roster.is_stored(
  self,
  slot: Int,
  number: Int,
  entry: Player?,
  before: Player?,
) -> Bool {
  packed = @entry(slot, number)
  if entry is some(player) {
    packed.is_continuous() == (before?.generation == player.generation)
      and (if packed.is_continuous() and before is some(last) {
        packed.has_turned_up() == last.turns_up_to(player)
      })
      and @quantizer.keeps(player.pose, packed)
  } else {
    packed == poses.absent
  }
}

pub fn Roster.new(quantizer: Quantizer, slots: Size, players: Size) -> Roster {
  claim result.quantizer == quantizer and result.slots == slots and result.players == players
  claim every arrival in result.arrivals { arrival is none }

  Roster {
    quantizer,
    slots,
    players,
    newest: List.filled(players, none),
    arrivals: List.filled(players, none),
    spots: List.filled(slots * players + group_size, poses.absent.spot),
    postures: List.filled(slots * players, poses.absent.posture),
  }
}

// Stores a player who is outside the arena as none.
pub fn Roster.store(edit self, slot: Size, time: Time, players: [Player?]) -> LeftOut {
  require slot < @slots, players.size == @players
  claim result.is_for(players, @quantizer.arena())
  claim @quantizer == old @quantizer and @slots == old @slots and @players == old @players
  claim every number, given in players {
    entry = in_play(given, @quantizer.arena())
    @is_stored(slot, number, entry, (old @newest)[number]) and @newest[number] == entry
  }

  claim every number in 0..@players {
    if @newest[number] is some(player) {
      has_stayed = (old @newest)[number]?.generation == player.generation
      @arrivals[number] == if has_stayed { (old @arrivals)[number] } else { time }
    }
  }

  claim every other in 0..@slots {
    other == slot
      or every player in 0..@players { @entry(other, player) == (old self).entry(other, player) }
  }

  claim never panics

  first = slot * @players
  var left_out = LeftOut { count: 0, lowest: none }
  for number, given in players {
    var entry = given
    if given is some(player) and not @quantizer.arena().has(player.pose.position) {
      entry = none
      left_out = LeftOut { count: left_out.count + 1, lowest: left_out.lowest else number }
    }

    packed = if entry is some(player) {
      before = @newest[number]
      from_yaw = if before?.generation == player.generation { before?.pose.yaw } else { none }
      @quantizer.pack(player.pose, from_yaw)
    } else {
      poses.absent
    }

    @spots[first + number] = packed.spot
    @postures[first + number] = packed.posture
    @newest[number] = entry
    if not packed.is_continuous() {
      @arrivals[number] = if entry is none { none } else { time }
    }
  }

  left_out
}

// Whether a player has been in play with one generation, from that time up to the newest frame.
pub inline fn Roster.has_stayed_since(self, time: Int, player: Size) -> Bool {
  proved require player < @players
  claim never panics

  @arrivals[player] is some(arrival) and arrival <= time
}

pub fn Roster.packed(self, slot: Size, player: Size) -> Packed {
  proved require slot < @slots, player < @players
  claim result == @entry(slot, player)
  claim never panics

  at = slot * @players + player
  Packed { spot: @spots[at], posture: @postures[at] }
}

pub fn Roster.row(self, slot: Size) -> Row {
  proved require slot < @slots
  claim result.slot == slot and result.spots.size == @players and result.postures.size == @players
  claim every player in 0..@players { result.packed(player) == @entry(slot, player) }
  claim never panics

  Row {
    slot,
    spots: @spots[slot * @players..][..@players],
    postures: @postures[slot * @players..][..@players],
  }
}

// A whole group's spots, from that player on. Those after the last player mean nothing.
pub inline fn Roster.spots_from(self, slot: Size, first: Size) -> [Spot] {
  proved require slot < @slots, first < @players
  claim result.size == group_size
  claim every member in 0..group_size { result[member] == @entry(slot, first + member).spot }
  claim never panics

  @spots[slot * @players + first..][..group_size]
}
