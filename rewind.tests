import random
import ./core/samples { at, box }
import ./tests/gym { gym, player }
import ./tests/matches { random_match }

// The plain version, which tries every door and every box of every player, all the way along.
fn History.judge_plainly(self, time: Int, throw: Throw) -> Verdict {
  _ = @pose_at(time, 0) catch reason { return :refused(:bad_time(reason)) }
  path = Flight.between(throw.from, throw.to) else return :refused(:too_long)
  var contacts = List<(Int, Verdict)>()
  for door, space in @settings.doors {
    if not @was_closed(time, door) { continue }
    distance = path.first_contact(space, @settings.ball_radius, path.length) else continue
    contacts.push((distance, :blocked(Block { door, distance })))
  }

  for number in 0..@settings.players {
    if number == throw.thrower { continue }
    pose = @pose_at(time, number) else continue
    seen = path.seen_from(pose.position, Int(pose.yaw) / 64)
    for part, space in @settings.stances[pose.stance] {
      distance = seen.first_contact(space, @settings.ball_radius, path.length) else continue
      contacts.push(
        (distance, :tagged(Tag { player: number, stance: pose.stance, part, distance }))
      )
    }
  }

  contacts.sorted_by(contact => contact.0).first()?.1 else :missed
}

test "skipping distant players and doors never changes a verdict" (seed: u32) {
  var rng = random.new(seed)
  game = random_match(edit rng)
  history = game.history()
  for _ in 0..100 {
    (time, throw) = game.random_claim(edit rng)
    expect history.judge(time, throw) == history.judge_plainly(time, throw)
  }
}

// The columns are a millimeter wide here, so the masks have no slack of their own.
test "the furthest corner of a body isn't skipped, at the end of the longest throw" (
  yaw: u16,
  lean: i16,
) {
  var history = History(Settings {
    ..gym(),
    arena: box(at(0, 0, 0), at(31, 31, 1)),
    stances: [[box(at(-3, -4, 0), at(3, 4, 100))]],
    ball_radius: 5,
  })

  history.record(0, [none, player(16, 16, yaw: yaw), none], [false])
  start = each(16, -990_000)
  for x in 2..=30 {
    for y in 2..=30 {
      throw = Throw { thrower: 0, from: at(start, y + Int(lean), 50), to: at(x, y, 50) }
      expect history.judge(0, throw) == history.judge_plainly(0, throw)
    }
  }
}

test "recording never grows the ring" {
  var history = History(gym())
  for tick in 0..100 { history.record(tick, [player(0, 0), none, none], [true]) }
  expect history.poses.size == 8 * 3 and history.player_masks.size == 8 and history.closed.size == 8
}
