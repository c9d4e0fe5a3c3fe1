// Why `judge_lob` finds the first stretch that doesn't miss, though it judges so few.

part of rewind

// Whether those ages are a moment of a lob's flight, and the next frame or else the flight's end.
spec fn History.is_tick_of(self, lob: Lob, arc: Arc, first: Int, last: Int) -> Bool {
  Arc.of(lob) == arc
    and @can_follow(lob, lob.release + first)
    and first < last
    and lob.release + last == min(@timeline.time_after(lob.release + first), lob.end())
}

spec fn History.is_player_near(self, slot: Size, player: Int, space: Bounds) -> Bool {
  (places, spot) = (@whereabouts, @roster.entry(slot, player).spot)
  slot < places.slots()
    and places.is_around(slot, player, space)
    and space.is_over(
      places.lattice.x_of(spot),
      places.lattice.y_of(spot),
      places.reach_from_spot(slot),
    )
}

spec fn History.is_clear(self, slot: Size, thrower: Int, space: Bounds) -> Bool {
  (every door in 0..@settings.doors.size {
    not @is_door_near(slot, door, space, @settings.ball_radius)
  })
    and every player in 0..@settings.players {
      player == thrower or not @is_player_near(slot, player, space)
    }
}

proof fn hit_door_is_near(
  history: History,
  slot: Size,
  time: Int,
  course: Course,
  to: Point,
  door: Int,
  step: Int,
  space: Bounds,
) {
  require history.is_slot_at(slot, time), history.hits_door(time, course, door, step)
  require course.leads_to(to), space.has(course.from), space.has(to)
  claim history.is_door_near(slot, door, space, history.settings.ball_radius)

  (box, radius) = (history.settings.doors[door], history.settings.ball_radius)
  flight.within_reach_on_each_axis(course.flight(), box, radius, step)
  flight.stays_inside(course, to, step, space)
}

proof fn hit_player_is_around(
  history: History,
  slot: Size,
  time: Int,
  course: Course,
  to: Point,
  tag: Tag,
  space: Bounds,
) {
  require history.is_slot_at(slot, time)
  require history.hits_player(time, course, tag.player, tag.part, tag.distance)
  require course.leads_to(to), space.has(course.from), space.has(to)
  claim history.is_player_near(slot, tag.player, space)

  (places, step) = (history.whereabouts, tag.distance)
  spot = history.roster.entry(slot, tag.player).spot
  hit_player_is_near(history, slot, time, course, tag.player, tag.part, step)
  flight.stays_inside(course, to, step, space)
  whereabouts.met_player_is_around(places, slot, tag.player, course, step, space)
  arithmetic.sides_are_bounded(
    (course.from.x - places.lattice.x_of(spot)) * flight.fine + course.x * step,
    (course.from.y - places.lattice.y_of(spot)) * flight.fine + course.y * step,
    places.reach_from_spot(slot) * flight.fine,
  )
}

proof fn clear_throw_misses(history: History, slot: Size, time: Time, throw: Throw, space: Bounds) {
  require history.is_slot_at(slot, time), history.is_clear(slot, throw.thrower, space)
  require space.has(throw.from), space.has(throw.to)
  claim history.judge(time, throw) is :missed | :refused(_)

  if Course.between(throw.from, throw.to) is some(course) {
    match history.judge(time, throw) {
      :tagged(tag) => hit_player_is_around(history, slot, time, course, throw.to, tag, space)
      :blocked(block) =>
        hit_door_is_near(history, slot, time, course, throw.to, block.door, block.distance, space)
      :missed | :refused(_) => {}
    }
  }
}

internal proof fn stretch_is_judged(history: History, lob: Lob, time: Time) {
  spec throw = history.stretch_at(lob, time)

  require history.can_follow(lob, time), time != history.now()

  claim time < history.stretch_end(lob, time)
  claim history.judge(time, throw) is not :refused(_)
  claim Course.between(throw.from, throw.to) is not none

  arcs.stretch_is_short(lob, time, history.stretch_end(lob, time))
  prove Course.between(throw.from, throw.to) is not none
}

proof fn stretch_is_thrown(
  history: History,
  lob: Lob,
  arc: Arc,
  first: Age,
  last: Age,
  age: Age,
  next: Age,
) {
  spec time = lob.release + age
  spec throw = Throw { thrower: lob.thrower, from: arc.at(age), to: arc.at(next) }

  require history.is_tick_of(lob, arc, first, last), first <= age < last
  require next == min(age - age % 1000 + 1000, last)

  claim history.can_follow(lob, time) and history.now() is some(now) and time < now
  claim history.timeline.frame_at(time) == history.timeline.frame_at(lob.release + first)
  claim history.stretch_at(lob, time) == throw
  claim history.judge(time, throw) is not :refused(_)
  claim every moment in time + 1..lob.release + next { not history.is_cut(lob, moment) }

  arcs.arc_follows_lob(lob, arc, age)
  arcs.arc_follows_lob(lob, arc, next)
  stretch_is_judged(history, lob, time)
}

proof fn clear_stretch_misses(
  history: History,
  slot: Size,
  lob: Lob,
  arc: Arc,
  first: Age,
  last: Age,
  age: Age,
) {
  spec space = arc.bounds(first, last)

  require history.is_tick_of(lob, arc, first, last), history.is_slot_at(slot, lob.release + first)
  require history.is_clear(slot, lob.thrower, space), first <= age < last

  claim history.stretch_misses(lob, lob.release + age)

  (time, next) = (lob.release + age, min(age - age % 1000 + 1000, last))
  stretch_is_thrown(history, lob, arc, first, last, age, next)
  prove space.has(arc.at(age)) and space.has(arc.at(next))
  clear_throw_misses(history, slot, time, history.stretch_at(lob, time), space)
}

proof fn clear_tick_misses(
  history: History,
  slot: Size,
  lob: Lob,
  arc: Arc,
  first: Age,
  last: Age,
) {
  require history.is_tick_of(lob, arc, first, last), history.is_slot_at(slot, lob.release + first)
  require history.is_clear(slot, lob.thrower, arc.bounds(first, last))
  claim every time: Time {
    if first <= time - lob.release < last { history.stretch_misses(lob, time) }
  } by {
    clear_stretch_misses(history, slot, lob, arc, first, last, time - lob.release)
  }
}

// When the stretch that has that moment begins.
internal spec fn History.stretch_start(self, lob: Lob, first: Int, moment: Int) -> Int {
  last_frame = if @timeline.count > 0 { @timeline.time_of(@timeline.frame_at(moment)) } else { 0 }
  max(first, max(last_frame, moment - (moment - lob.release).floor_mod(1000)))
}

proof fn moment_is_in_a_stretch(history: History, lob: Lob, first: Int, moment: Int) {
  spec start = history.stretch_start(lob, first, moment)
  spec times = history.timeline

  require history.can_follow(lob, first)
  require history.now() is some(now) and first <= moment < min(lob.end(), now)

  claim history.begins_stretch(lob, first, start) and history.can_follow(lob, start)
  claim start <= moment < history.stretch_end(lob, start)
  claim times.frame_at(start) == times.frame_at(moment)
}

internal proof fn door_stops_a_stretch(
  history: History,
  lob: Lob,
  first: Int,
  door: Size,
  moment: Int,
) {
  spec start = history.stretch_start(lob, first, moment)

  require history.can_follow(lob, first), history.settings.ball_radius >= 4
  require history.now() is some(now) and first <= moment < min(lob.end(), now)
  require door < history.settings.doors.size, history.is_closed_at(moment, door)
  require history.settings.doors[door].has(lob.center_at(moment))

  claim history.begins_stretch(lob, first, start) and 0 <= start <= moment
  claim not history.stretch_misses(lob, start)

  moment_is_in_a_stretch(history, lob, first, moment)
  stretch_is_judged(history, lob, start)
  (throw, end) = (history.stretch_at(lob, start), history.stretch_end(lob, start))
  if Course.between(throw.from, throw.to) is some(course) {
    arcs.stretch_is_short(lob, start, end)
    arcs.ball_is_near_chord(lob, start, moment, end)
    (box, radius) = (history.settings.doors[door], history.settings.ball_radius)
    (done, whole) = (moment - start, end - start)
    step = done * course.length / whole
    flight.near_point_is_touched(
      course,
      throw.to,
      lob.center_at(moment),
      done,
      whole,
      step,
      box,
      radius,
    )
    prove history.hits_door(start, course, door, step)
  }
}
