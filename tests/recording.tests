import rewind { History, LeftOut, Player, Settings }
import ../core/samples { at, box }
import ./gym { gym, played, player }
import ./matches { Frame }

test "settings that couldn't be judged are rejected" {
  flat = box(at(0, 0, 0), at(9, 0, 9))
  tower = box(at(0, 0, 0), at(9, 9, 1_000_001))
  expect History(Settings { ..gym(), arena: flat }) fails :flat_arena
  expect History(Settings { ..gym(), doors: [tower, flat] }) fails :flat_door(1)
  expect History(Settings {
    ..gym(),
    stances: List.filled(each(0, 17), []),
  }) fails :wrong_stance_count

  expect History(Settings { ..gym(), stances: [[], [flat]] }) fails :flat_body_box(1)
  expect History(Settings { ..gym(), stances: [[tower]] }) fails :body_too_large(0)
}

test "a rejected frame changes nothing, and doesn't hide the teleport that it had" {
  var history = played([(player(1000, 0), none, true)])
  jumped = player(9000, 0, generation: 1)
  expect history.record(0, [none, jumped, none], [false]) fails :not_after_newest
  expect history.record(500, [none, jumped], [false]) fails :wrong_player_count
  expect history.record(500, [none, jumped, none], []) fails :wrong_door_count
  expect history.record(
    500,
    [none, jumped, player(each(0, 20_001), 0, stance: 2)],
    [false],
  ) fails :unknown_stance(2)
  expect history.now() == 0 and history.was_closed(0, 0)

  history.record(1000, [none, jumped, none], [false])
  expect history.pose_at(999, 1)?.position == at(1000, 0, 0)
}

test "a player outside the arena is recorded exactly as none is" (frames: List<[Player?; 3]>) {
  settings = Settings { ..gym(), stances: List.filled(16, gym().stances[0]) }
  var history = History(settings), without_strays = History(settings)
  for time, players in frames {
    frame = Frame { time, players: copy players[..], closed: [time % 2 == 0] }
    in_play = List.filled_by(3, number => frame.in_play(number, settings.arena))
    strays = [0, 1, 2].filter(number => in_play[number] != players[number])
    expect history.record(time, frame.players, frame.closed)
      == LeftOut { count: strays.size, lowest: strays.first() }
    expect without_strays.record(time, in_play, frame.closed) == LeftOut { count: 0, lowest: none }
    expect history == without_strays
  }
}

test "a runner is blended, and a teleporter isn't" {
  history = played([
    (player(1000, 0), player(1000, 0), false),
    (player(2000, 0), player(2000, 0, generation: 1), false),
    (player(3000, 0), player(3000, 0, generation: 1), false),
  ])

  expect history.pose_at(250, 1)?.position == at(1250, 0, 0)
  expect history.pose_at(each(0, 250, 999), 2)?.position == at(1000, 0, 0)
  expect history.pose_at(1000, 2)?.position == at(2000, 0, 0)
  expect history.pose_at(1500, 2)?.position == at(2500, 0, 0)
}

test "all but a half turn goes the short way, and an exact one goes toward lower yaw" {
  (first, second, halfway) =
    each((0, 32_767, 16_384), (31, 32_736, 16_384), (0, 32_768, 49_152), (0, 32_769, 49_152))
  history = played([
    (player(0, 0, yaw: u16(first)), none, false),
    (player(0, 0, yaw: u16(second)), none, false),
  ])
  expect history.pose_at(500, 1)?.yaw == u16(halfway)
}

test "a player is nowhere while they're out of play" {
  history =
    played([(player(1000, 0), none, false), (none, none, false), (player(3000, 0), none, false)])
  expect history.pose_at(999, 1)?.position == at(1000, 0, 0)
  expect history.pose_at(each(1000, 1999), 1) is none
  expect history.pose_at(2000, 1)?.position == at(3000, 0, 0)
  expect history.pose_at(2000, each(-1, 2, 3)) is none
}

test "each of many doors keeps its own state, as the ring goes round" {
  var history =
    History(Settings { ..gym(), players: 0, doors: List.filled(130, gym().doors[0]), frames: 2 })
  for tick in 0..5 {
    history.record(tick * 1000, [], List.filled_by(130, door => door % 5 == tick))
  }

  for door in 0..130 {
    expect history.was_closed(3999, door) == (door % 5 == 3)
    expect history.was_closed(4000, door) == (door % 5 == 4)
  }

  expect history.was_closed(2999, 0) fails :not_recorded
}
