import parallel
import rewind { Block, History, Settings, Tag, Throw, Verdict }
import ../core/samples { at, box, everywhere }
import ./gym { crouching, gym, head, played, player, torso }

// Player 0 throws along the x axis, through the doorway.
fn straight(height: Int = 1200) -> Throw {
  Throw { thrower: 0, from: at(0, 0, height), to: at(15_000, 0, height) }
}

fn tag(number: Size, distance: Int, part: Size = torso, stance: u8 = 0) -> Verdict {
  :tagged(Tag { player: number, stance, part, distance, is_current: true })
}

const at_the_door: Verdict = :blocked(Block { door: 0, distance: 4900 })

test "a runner is tagged where the thrower saw them" {
  history = played([(player(3000, -1000), none, false), (player(3000, 1000), none, false)])
  expect history.judge(500, straight()) == tag(1, 2800)
  expect history.judge(each(0, 1000), straight()) == :missed
}

test "a claim from the future or beyond the rewind limit is refused" {
  history = played(List.filled(20, (player(3000, 0), none, false)))
  expect history.judge(each(14_000, 19_000), straight()) == tag(1, 2800)
  expect history.judge(each(19_001, Int.max_value()), straight()) == :refused(:bad_time(:in_future))
  expect history.judge(each(13_999, Int.min_value()), straight())
    == :refused(:bad_time(:beyond_rewind_limit))
}

test "a claim that makes no sense is refused" {
  history = played([(none, none, false)])
  expect played([]).judge(0, straight()) == :refused(:bad_time(:not_recorded))
  expect history.judge(0, Throw { ..straight(), thrower: each(-1, 3) })
    == :refused(:unknown_thrower)
  expect history.judge(0, Throw { ..straight(), to: everywhere.low }) == :refused(:too_long)
}

test "nobody is tagged along a teleport" {
  history =
    played([(player(3000, -1000), none, false), (player(3000, 1000, generation: 1), none, false)])
  for time in 0..=1000 { expect history.judge(time, straight()) == :missed }
}

test "a door blocks for just as long as it was closed" {
  behind = player(8000, 0)
  history = played([(behind, none, false), (behind, none, true), (behind, none, false)])
  expect history.judge(each(0, 999, 2000), straight()) == tag(1, 7800)
  expect history.judge(each(1000, 1999), straight()) == at_the_door
}

test "a closed door doesn't shield someone in front of it, and wins a tie" {
  expect played([(player(5099, 0), none, true)]).judge(0, straight()) == tag(1, 4899)
  expect played([(player(5100, 0), none, true)]).judge(0, straight()) == at_the_door
}

// A body's corner reaches 269.3 from its middle, so here it all but touches the door.
test "someone pressed against a thin door is safe, whichever way they face" {
  for yaw in 0..65536 by 256 {
    expect played([(player(5280, 0, yaw: u16(yaw)), none, true)]).judge(0, straight())
      == at_the_door
  }
}

test "a ball that starts on a closed door goes nowhere" {
  history = played([(player(4800, 0), none, true)])
  expect history.judge(0, Throw { ..straight(), from: at(4950, 0, 1200) })
    == :blocked(Block { door: 0, distance: 0 })
}

test "the smallest ball can't slip out of a room where two of its walls meet" {
  var history = History(Settings {
    ..gym(),
    doors: [
      box(at(2000, -5000, 0), at(2200, 2000, 3000)),
      box(at(-5000, 2000, 0), at(2000, 2200, 3000)),
    ],
    ball_radius: 0,
  })

  history.record(0, [player(0, 0), player(4000, 4000), none], [true, true])
  throw = Throw { thrower: 0, from: at(0, 0, 1200), to: at(5000, 5000, 1200) }
  expect history.judge(0, throw) == :blocked(Block { door: 0, distance: 2828 })
}

test "the nearest player is tagged, and the lower number in a tie" {
  expect played([(player(4000, 0), player(2000, 0), false)]).judge(0, straight()) == tag(2, 1800)
  expect played([(player(2000, 0), player(2000, 0), false)]).judge(0, straight()) == tag(1, 1800)
}

test "a body turns and ducks" {
  expect played([(player(3000, 0, yaw: 16384), none, false)]).judge(0, straight()) == tag(1, 2650)
  expect played([(player(3000, 0), none, false)]).judge(0, straight(1700)) == tag(1, 2800, head)

  ducked = played([(player(3000, 0, stance: crouching), none, false)])
  expect ducked.judge(0, straight()) == :missed
  expect ducked.judge(0, straight(500)) == tag(1, 2800, torso, crouching)
}

test "judging changes nothing, in any order or all at once" (
  times: List<u16>,
  throws: List<Throw>,
) {
  history = played([
    (player(3000, -1000), player(9000, 0), true),
    (player(3000, 1000), player(9000, 0), false),
  ])
  before = copy history
  claims = times.map(time => (Int(time) % 1001, straight())) + throws.map(throw => (500, throw))
  verdicts = claims.map(((time, throw)) => history.judge(time, throw))
  expect claims.reversed().map(((time, throw)) => history.judge(time, throw)) == verdicts.reversed()
  expect parallel.map(claims, ((time, throw)) => history.judge(time, throw)) == verdicts
  expect history == before
}

test "each verdict reads as its reason" {
  expect "{tag(2, 1800, head)}" == "tagged player 2 on part 1 after 1800 mm"
  expect "{at_the_door}" == "blocked by door 0 after 4900 mm"
  expect "{played([(none, none, false)]).judge(1, straight())}"
    == "refused: the time is in the future"
}
