import math { tau }
import random
import ./core/samples { at, box, everywhere }
import ./tests/gym { gym, player }
import ./tests/matches { random_match }

// The plain version, which tries every door and every box of every player, all the way along.
fn History.judge_plainly(self, time: Int, throw: Throw) -> Verdict {
  _ = @pose_at(time, 0) catch reason { return :refused(:bad_time(reason)) }
  course = Course.between(throw.from, throw.to) else return :refused(:too_long)
  path = course.flight()
  var contacts = List<(Int, Verdict)>()
  for door, space in @settings.doors {
    if not @was_closed(time, door) { continue }
    distance = path.first_contact(space, @settings.ball_radius, path.length) else continue
    contacts.push((distance, :blocked(Block { door, distance })))
  }

  for number in 0..@settings.players {
    if number == throw.thrower { continue }
    pose = @pose_at(time, number) else continue
    seen = course.seen_from(pose.position, Int(pose.yaw) / 64)
    is_current = @has_only_moved_after(time, number)
    for part, space in @settings.stances[pose.stance] {
      distance = seen.first_contact(space, @settings.ball_radius, path.length) else continue
      contacts.push(
        (distance, :tagged(Tag { player: number, stance: pose.stance, part, distance, is_current }))
      )
    }
  }

  contacts.sorted_by(contact => contact.0).first()?.1 else :missed
}

fn History.has_only_moved_after(self, time: Int, number: Size) -> Bool {
  for frame in 0..@timeline.count {
    packed = @roster.packed(@timeline.slot_of(frame), number)
    if @timeline.time_of(frame) > time and not packed.is_continuous() { return false }
  }

  true
}

test "skipping distant players and doors never changes a verdict" (seed: u32) {
  var rng = random.new(seed)
  game = random_match(edit rng)
  history = game.history()
  for _ in 0..100 {
    (time, throw) = game.random_claim(edit rng)
    expect history.judge(time, throw) == history.judge_plainly(time, throw)
  }
}

// The columns are a millimeter wide here, so the masks have no slack of their own.
test "the furthest corner of a body isn't skipped, at the end of the longest throw" (
  yaw: u16,
  lean: i16,
) {
  var history = History(Settings {
    ..gym(),
    arena: box(at(0, 0, 0), at(31, 31, 1)),
    stances: [[box(at(-3, -4, 0), at(3, 4, 100))]],
    ball_radius: 5,
  })

  history.record(0, [none, player(16, 16, yaw: yaw), none], [false])
  start = each(16, -990_000)
  for x in 2..=30 {
    for y in 2..=30 {
      throw = Throw { thrower: 0, from: at(start, y + Int(lean), 50), to: at(x, y, 50) }
      expect history.judge(0, throw) == history.judge_plainly(0, throw)
    }
  }
}

test "recording never grows the ring" {
  var history = History(gym())
  for tick in 0..100 { history.record(tick, [player(0, 0), none, none], [true]) }
  expect history.roster.slots == 8 and history.roster.players == 3
  expect history.door_states.slots == 8
}

// Rounding is at its worst for a tip that's a kilometer out, and a throw that has come as far.
test "the tip of the largest body isn't skipped" (heading: poses.Heading) {
  var history = History(Settings {
    ..gym(),
    stances: [[box(at(0, 0, 0), at(600_000, 800_000, 100))]],
    ball_radius: 0,
  })

  history.record(0, [none, player(0, 0, yaw: u16(heading * 64)), none], [false])
  angle = tau * F64(heading) / 1024.0 + F64(4).atan2(3.0)
  for nudge in -8..=8 {
    out = 1e6 + F64(nudge)
    (x, y) = (whole(out * angle.cos()), whole(out * angle.sin()))
    throw = Throw {
      thrower: 0,
      from: at(x + whole(999_000.0 * angle.cos()), y + whole(999_000.0 * angle.sin()), 50),
      to: at(x, y, 50),
    }

    expect history.judge(0, throw) == history.judge_plainly(0, throw)
    expect nudge > -8 or history.judge(0, throw) is :tagged(_)
  }
}

fn whole(number: F64) -> Int { number.round().to_int() else panic("it's finite") }

type Offset = Int where -1_000_001 <= it <= 1_000_001

fn moved(coordinate: i32, offset: Offset) -> Int {
  (Int(coordinate) + offset).clamp(-(1 << 31), (1 << 31) - 1)
}

test "any claim at all gets a verdict, in the largest world" (
  time: Int,
  throw: Throw,
  offsets: [Offset; 3],
  pose: Pose,
  radius: Radius,
) {
  var history = History(Settings {
    arena: everywhere,
    players: 2,
    stances: List.filled(16, [
      box(at(-1_000_000, -1_000_000, -1_000_000), at(1_000_000, 1_000_000, 0)),
    ]),
    doors: [box(everywhere.low, at(-5, -5, -5))],
    ball_radius: radius,
    frames: 2,
    rewind_limit: Int.max_value(),
  })

  history.record(0, [none, Player { pose, generation: 0 }], [true])
  history.record(
    Int.max_value(),
    [none, Player { pose: Pose { position: throw.from }, generation: 0 }],
    [false],
  )
  expect (history.judge(time, throw) is :refused(_)) or (time >= 0 and 0 <= throw.thrower <= 1)

  to = at(
    moved(throw.from.x, offsets[0]),
    moved(throw.from.y, offsets[1]),
    moved(throw.from.z, offsets[2]),
  )
  shorter = Throw { thrower: 0, from: throw.from, to }
  expect history.judge(time, shorter) == history.judge_plainly(time, shorter)
}

// The ball all but stops closing in on the door's edge, so the next step worth trying is further
// off than a Size can hold.
test "a large ball that creeps past a door's edge misses it" {
  var history = History(Settings {
    ..gym(),
    doors: [box(at(1000, 999, each(524_270..524_300)), at(2000, 2000, 600_000))],
    ball_radius: 1000,
  })

  history.record(0, [none, none, none], [true])
  expect history.judge(0, Throw { thrower: 0, from: at(0, 0, 0), to: at(1, -1, 999_999) })
    == :missed
}
