// The searches that every kind of throw shares. `first_touch` finds the first closed door or
// opponent on a straight course, and `closed_door_near` finds the closed doors round a space.

part of rewind

// The first thing that the ball touches, of those that were tried so far. Until there's one,
// `distance` is the course's whole length.
data Nearest { distance: Distance, obstacle: Obstacle = :nothing }

type Obstacle = nothing | door(Size) | body(BodyPart)
data BodyPart { player: Size, stance: Stance, part: Size }

// The last step at which touching that player would come first. In a tie, a door comes before a
// player, and then the lower number.
inline fn Nearest.last_step_for(self, player: Size) -> LastStep {
  match @obstacle {
    :nothing => @distance
    :door(_) => @distance - 1
    :body(hit) => @distance - Int(player > hit.player)
  }
}

inline fn History.tag_of(self, hit: BodyPart, distance: Distance, time: Int) -> Tag {
  proved require hit.player < @settings.players

  BodyPart { player, stance, part } = hit
  Tag { player, stance, part, distance, is_current: @roster.has_stayed_since(time, player) }
}

// Says what the ball touches first, for a time and a thrower that have been checked.
//
// A leg of a hand throw's way out comes with the thrower's arm. The ball then passes through the
// boxes of opponents that are at their back or underfoot, and nothing else differs.
inline fn History.first_touch(self, slot: Size, time: Time, throw: Throw, arm: Arm?) -> Verdict {
  proved require @is_slot_at(slot, time), throw.thrower >= 0
  claim if Course.between(throw.from, throw.to) is some(path) {
    @is_first_on_course(time, throw.thrower, arm, path, result)
  } else {
    result == :refused(:too_long)
  }

  claim never panics

  // Most of the short stretches of a flight are far from everything.
  var is_near_door = true, is_near_player = true
  if @whereabouts.floor.cell_of(throw.from, throw.to) is some(cell) {
    is_near_door = @door_floor.has(cell)
    is_near_player = @whereabouts.is_anyone_near(slot, cell)
    proof if Course.between(throw.from, throw.to) is some(path) {
      if not is_near_door { no_door_is_hit(self, time, path, throw.to) }
      if not is_near_player { no_player_is_hit(self, slot, time, path, throw.to) }
    }

    if not (is_near_door | is_near_player) { return :missed }
  }

  course = Course.between(throw.from, throw.to) else return :refused(:too_long)
  proof flight.course_is_steady(course, throw.to)
  var nearest = Nearest { distance: course.length }
  if is_near_door {
    for group in 0..@doors.group_count() {
      // What's been found is a real touch, and no door of the earlier groups is touched before it.
      invariant @is_door_or_nothing(nearest, time, course)
      invariant @has_tried_doors(nearest, time, course, group * group_size)

      @try_doors(slot, group, time, course, throw, edit nearest)
    }
  }

  spec after_doors = nearest
  if is_near_player {
    for group in 0..groups_of(@settings.players) {
      invariant @is_after(nearest, after_doors, time, course, throw.thrower, arm)
      invariant every player in 0..group * group_size {
        player == throw.thrower or @has_tried(nearest, time, course, player, arm)
      }

      @try_players(slot, group, time, throw.thrower, course, arm, edit nearest)
    }
  }

  match nearest.obstacle {
    :nothing => :missed
    :door(door) => :blocked(Block { door, distance: nearest.distance })
    :body(hit) => :tagged(@tag_of(hit, nearest.distance, time))
  }
}

// Tries the closed doors of one group that the throw crosses.
simd fn History.try_doors(
  self,
  slot: Size,
  group: Size,
  time: Time,
  course: Course,
  throw: Throw,
  edit nearest: Nearest,
) {
  proved require @is_slot_at(slot, time), group < groups_of(@settings.doors.size)
  proved require course.from == throw.from, course.leads_to(throw.to)
  proved require @is_door_or_nothing(nearest, time, course)
  proved require @has_tried_doors(nearest, time, course, group * group_size)
  claim @is_door_or_nothing(nearest, time, course)
  claim @has_tried_doors(nearest, time, course, (group + 1) * group_size)
  claim never panics

  (stroke, first_door) = (@doors.stroke(throw.from, throw.to), group * group_size)
  var crossed = @doors.crossed_by(stroke, group).among(@door_states.closed_in(slot, group))
  prove every member: Member {
    every step: Distance {
      if @hits_door(time, course, first_door + member, step) { crossed.has(member) }
    }
  } by {
    hit_door_is_crossed(self, time, course, throw.to, stroke, first_door + member, step)
  }

  while crossed.pop() is some(member) {
    invariant every left: Member {
      if crossed.has(left) {
        first_door + left < @settings.doors.size
          and @is_closed_at(time, first_door + left)
          and nearest.is_nothing_or_door_below(first_door + left)
      }
    }

    invariant every door in 0..first_door + group_size {
      every step: Distance {
        if @hits_door(time, course, door, step) {
          (door >= first_door and crossed.has(door - first_door)) or nearest.is_by_door(door, step)
        }
      }
    }

    decreases crossed.as_number()

    door = first_door + member
    found = contact.first_with_door(course, @settings.doors[door], @settings.ball_radius)
    proof first_hit_on_door(self, time, course, door, found)
    distance = found else continue
    is_first = distance < nearest.distance + Int(nearest.obstacle is :nothing)
    nearest.obstacle = if is_first { :door(door) } else { nearest.obstacle }
    nearest.distance = min(nearest.distance, distance)
  }
}

const most_put_in_order = 8

// Tries the players of one group whom the ball may touch. Taking them in the order that it would
// get to them saves trying those who are behind a tag.
simd fn History.try_players(
  self,
  slot: Size,
  group: Size,
  time: Time,
  thrower: Int,
  course: Course,
  arm: Arm?,
  edit nearest: Nearest,
) {
  proved require @is_slot_at(slot, time), group < groups_of(@settings.players)
  proved require course.is_steady(), nearest.distance <= course.length, thrower >= 0
  claim @is_after(nearest, old nearest, time, course, thrower, arm)
  claim every player in group * group_size..(group + 1) * group_size {
    player == thrower or @has_tried(nearest, time, course, player, arm)
  }

  claim never panics

  first_player = group * group_size
  marked = @whereabouts.near(slot, group, course, nearest.distance)
  prove every member: Member {
    marked.has(member) or @has_tried(nearest, time, course, first_player + member, arm)
  } by {
    hit_players_are_met(self, slot, time, course, first_player + member)
  }

  nearby = marked.without(thrower - first_player)
  if nearby.is_empty() { return }

  strip = Strip(course, @whereabouts.lattice, @whereabouts.reach_from_spot(slot))
  spots = @roster.spots_from(slot, first_player)
  var candidates = strip.holds(spots, nearest.distance).among(nearby)
  proof hit_spots_are_held(self, slot, time, course, nearest, strip, spots, first_player)

  // Finding the first each time would take too long in a heap of players.
  while candidates.count() > most_put_in_order and candidates.pop() is some(member) {
    invariant @is_after(nearest, old nearest, time, course, thrower, arm)
    invariant @has_tried_all_but(candidates, nearest, time, course, first_player, thrower, arm)
    decreases candidates.as_number()

    proof hit_spots_are_held(self, slot, time, course, nearest, strip, spots, first_player)
    if strip.place_of(spots[member]) <= strip.end_at(nearest.distance) {
      @try_player(first_player + member, slot, time, course, arm, edit nearest)
    }
  }

  while not candidates.is_empty() {
    invariant @is_after(nearest, old nearest, time, course, thrower, arm)
    invariant @has_tried_all_but(candidates, nearest, time, course, first_player, thrower, arm)
    decreases candidates.as_number()

    proof hit_spots_are_held(self, slot, time, course, nearest, strip, spots, first_player)
    member = candidates.least_by(member => strip.place_of(spots[member]))
    if strip.place_of(spots[member]) > strip.end_at(nearest.distance) { return }
    candidates = candidates.without(member)
    @try_player(first_player + member, slot, time, course, arm, edit nearest)
  }
}

// Rebuilds one player's pose, and tries their boxes.
//
// With `contact.first` inside it, this is too large to be inlined. That makes a claim a tenth
// faster, since the loops above would set up all that it reads for their usual single pass.
simd fn History.try_player(
  self,
  player: Size,
  slot: Size,
  time: Time,
  course: Course,
  arm: Arm?,
  edit nearest: Nearest,
) {
  proved require @is_slot_at(slot, time), player < @settings.players
  proved require course.is_steady(), nearest.distance <= course.length
  claim nearest == old nearest or @is_nearer_tag(nearest, old nearest, time, course, player, arm)
  claim @has_tried(nearest, time, course, player, arm)
  claim never panics

  found = @pose_in(@timeline.instant_in(slot, time), player)
  prove found == @pose_then(time, player)
  proof pose_is_sound(self, time, player)
  pose = found else return
  seen = course.seen_from(pose.position, Int(pose.yaw) / 64)
  var last = nearest.last_step_for(player)
  for chunk, parts in @bodies[pose.stance] {
    invariant every part in 0..chunk * parts_at_once {
      @is_missed_to(last, time, course, player, part, arm)
    }

    first_part = chunk * parts_at_once
    var near = u64(parts.near(seen))
    proof hit_parts_are_picked(self, time, course, player, pose, chunk)
    while near != 0 {
      invariant @is_tried_to(last, nearest, old nearest, time, course, player, arm)
      invariant every k in 0..64 {
        if has_bit(near, k) {
          k < parts_at_once and first_part + k < @settings.stances[pose.stance].size
        }
      }

      invariant every part in 0..first_part + parts_at_once {
        has_bit(near, part - first_part) or @is_missed_to(last, time, course, player, part, arm)
      }

      part = first_part + masks.first_set_bit(near)
      near = masks.clear_first_set_bit(near)
      box = @settings.stances[pose.stance][part]
      contact_step = contact.first(seen, box, @settings.ball_radius, last)
      proof first_hit_on_part(self, time, course, player, pose, part, last, contact_step)
      distance = contact_step else continue
      if arm is some(own) and own.is_clear_of(box, pose) { continue }
      nearest = Nearest {
        distance,
        obstacle: :body(BodyPart { player, stance: pose.stance, part }),
      }

      last = distance - 1
    }
  }
}

// The lowest door, from `first` on, that's closed in that slot and is within reach of the space.
//
// This is for a small space, such as one tick of a lob or the room round a thrower. The box round a
// long throw would take in too many doors, so `try_doors` picks those that its line crosses.
simd fn History.closed_door_near(
  self,
  slot: Size,
  space: Bounds,
  reach: u32,
  first: Size = 0,
) -> Size? {
  proved require slot < @timeline.capacity()
  claim if result is some(door) { door >= first and @is_door_near(slot, door, space, reach) }
  claim every door in first..(result else @settings.doors.size) {
    not @is_door_near(slot, door, space, reach)
  }

  claim never panics

  patch = @doors.patch(space, reach)
  prove every door in 0..@settings.doors.size {
    if @is_door_near(slot, door, space, reach) { @doors.is_crossed(patch, door) }
  }

  for group in first / group_size..@doors.group_count() {
    var crossed = @doors.crossed_by(patch, group).among(@door_states.closed_in(slot, group))
    while crossed.pop() is some(member) {
      invariant every left: Member {
        door = group * group_size + left
        if crossed.has(left) {
          door < @settings.doors.size and @door_states.is_closed(slot, door)
        } else {
          door < first or not @is_door_near(slot, door, space, reach)
        }
      }

      decreases crossed.as_number()

      door = group * group_size + member
      if door >= first and @settings.doors[door].is_near(space, reach) { return door }
    }
  }

  none
}
