// Compares verdicts with a slow model that keeps every frame as it was given, and works in floats.
// It uses nothing of the package's but its types.

import math { tau }
import random
import rewind { BadTime, Bounds, Point, Throw, Verdict }
import ./matches { Frame, Match, random_match }

type Vector = (F64, F64, F64)
type Owner = door(Int) | body(Int, Int, Int)  // A player, a stance and a part.

// A box in the world. `tolerance` is how far the rounding that README.md describes can move it.
data Solid { owner: Owner, box: Bounds, feet: Vector, angle: F64, tolerance: F64 }

fn vector(point: Point) -> Vector { (F64(point.x), F64(point.y), F64(point.z)) }

fn mix(a: Vector, b: Vector, share: F64) -> Vector {
  (a.0 + (b.0 - a.0) * share, a.1 + (b.1 - a.1) * share, a.2 + (b.2 - a.2) * share)
}

fn apart(a: Vector, b: Vector) -> F64 {
  ((a.0 - b.0).powi(2) + (a.1 - b.1).powi(2) + (a.2 - b.2).powi(2)).sqrt()
}

fn bad_time(game: Match, time: Int) -> BadTime? {
  now = game.frames[game.frames.size - 1].time
  if time > now { return :in_future }
  if now - time > game.settings.rewind_limit { return :beyond_rewind_limit }
  if game.frames.last_items(game.settings.frames).all(frame => frame.time > time) {
    return :not_recorded
  }

  none
}

fn solids_at(game: Match, time: Int, thrower: Int) -> List<Solid> {
  frame = game.frames.last_where(each_frame => each_frame.time <= time) else panic("too early")
  next = game.frames.first_where(each_frame => each_frame.time > time) else frame
  share = if next.time == frame.time {
    0.0
  } else {
    F64(time - frame.time) / F64(next.time - frame.time)
  }

  arena = game.settings.arena
  step = F64((Int(arena.high.x) - arena.low.x) / 65536)

  var solids = List<Solid>()
  for door, box in game.settings.doors {
    if frame.closed[door] {
      solids.push(Solid {
        owner: :door(door),
        box,
        feet: (0.0, 0.0, 0.0),
        angle: 0.0,
        tolerance: 2.0,
      })
    }
  }

  for number in 0..game.settings.players {
    player = frame.in_play(number, arena) else continue
    if number == thrower { continue }
    from = player.pose
    to = if next.in_play(number, arena) is some(later) and later.generation == player.generation {
      later.pose
    } else {
      from
    }

    feet = mix(vector(from.position), vector(to.position), share)
    angle = (F64(from.yaw) + F64(i16.wrap(Int(to.yaw) - from.yaw)) * share) / 65536.0 * tau
    moved = apart(vector(from.position), vector(to.position))
    for part, box in game.settings.stances[from.stance] {
      arm = apart(
        (0.0, 0.0, 0.0),
        (F64(max(-box.low.x, box.high.x)), F64(max(-box.low.y, box.high.y)), 0.0),
      )
      tolerance = 3.0 + 1.5 * step + moved / 65536.0 + arm * tau / 1024.0
      solids.push(Solid { owner: :body(number, from.stance, part), box, feet, angle, tolerance })
    }
  }

  solids
}

// How far a point is from the surface. It's negative inside.
fn Solid.clearance(self, point: Vector) -> F64 {
  (east, north, up) = (point.0 - @feet.0, point.1 - @feet.1, point.2 - @feet.2)
  ahead = east * @angle.cos() + north * @angle.sin()
  left = north * @angle.cos() - east * @angle.sin()
  x = max(F64(@box.low.x) - ahead, ahead - F64(@box.high.x))
  y = max(F64(@box.low.y) - left, left - F64(@box.high.y))
  z = max(F64(@box.low.z) - up, up - F64(@box.high.z))
  apart((0.0, 0.0, 0.0), (max(x, 0.0), max(y, 0.0), max(z, 0.0))) + min(max(x, max(y, z)), 0.0)
}

// The least clearance along a line, by a ternary search.
fn Solid.closest(self, from: Vector, to: Vector) -> F64 {
  var near = from, far = to
  while apart(near, far) > 0.1 {
    (a, b) = (mix(near, far, 0.49), mix(near, far, 0.51))
    if @clearance(a) < @clearance(b) { far = b } else { near = a }
  }

  @clearance(near)
}

// What the verdict names has to be touching the ball, and nothing may be in the way before that.
fn check_verdict(game: Match, time: Int, throw: Throw, verdict: Verdict) {
  if bad_time(game, time) is some(reason) {
    expect verdict == :refused(:bad_time(reason))
    return
  }

  solids = solids_at(game, time, throw.thrower)
  contact: (Owner, Int)? = match verdict {
    :tagged(tag) => (:body(tag.player, tag.stance, tag.part), tag.distance)
    :blocked(block) => (:door(block.door), block.distance)
    :missed => none
    :refused(_) => panic("a good claim was refused")
  }

  (from, to, radius) =
    (vector(throw.from), vector(throw.to), F64(max(game.settings.ball_radius, 1)))
  var end = to
  if contact is some((owner, distance)) {
    expect F64(distance) < apart(from, to) + 1.0
    end = if distance == 0 { from } else { mix(from, to, F64(distance) / apart(from, to)) }
    expect solids.any(
      solid => solid.owner == owner and solid.clearance(end) <= radius + solid.tolerance
    )
    if distance == 0 { return }
  }

  expect solids.all(solid => solid.closest(from, end) > radius - solid.tolerance)
}

test "verdicts agree with the model" (seed: u32) {
  var rng = random.new(seed)
  game = random_match(edit rng)
  history = game.history()
  for _ in 0..50 {
    (time, throw) = game.random_claim(edit rng)
    check_verdict(game, time, throw, history.judge(time, throw))
  }
}

test "the random matches reach every kind of verdict often" {
  var rng = random.new(1), tagged = 0, blocked = 0, missed = 0, refused = 0
  for _ in 0..100 {
    game = random_match(edit rng)
    history = game.history()
    for _ in 0..20 {
      (time, throw) = game.random_claim(edit rng)
      match history.judge(time, throw) {
        :tagged(tag) => tagged += Int(tag.distance > 0)
        :blocked(block) => blocked += Int(block.distance > 0)
        :missed => missed += 1
        :refused(_) => refused += 1
      }
    }
  }

  expect tagged >= 100 and blocked >= 100 and missed >= 100 and refused >= 100
}
