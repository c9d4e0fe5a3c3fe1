// Laws about several calls. This file is only here for its proofs, and users can't import it.

import ./rewind { History, Player }

pub data Frame { time: rewind.Time, players: List<Player?>, closed: List<Bool> }

// After any history, a player who teleports, respawns, arrives or leaves between two frames stays
// just as they were until the second frame.
pub fn a_jump_is_never_blended(
  edit history: History,
  first: Frame,
  second: Frame,
  player: Size,
  time: Int,
) -> Bool {
  require player < first.players.size, player < second.players.size
  require first.players[player]?.generation != second.players[player]?.generation
  require first.time <= time < second.time
  claim if succeeds { result }

  history.record(first.time, first.players, first.closed)
  before = history.pose_at(first.time, player)
  history.record(second.time, second.players, second.closed)
  history.pose_at(time, player) == before
}

// Recording a frame doesn't move anyone at an earlier moment, for as long as it can be judged.
pub fn the_past_stays_put(edit history: History, frame: Frame, player: Size, time: Int) -> Bool {
  claim if succeeds { result }

  before = history.pose_at(time, player)
  history.record(frame.time, frame.players, frame.closed)
  history.pose_at(time, player) == before
}
