// Why an arc is where its lob says, and stays near the straight line between two of its points.

part of arcs

pub proof fn arc_follows_lob(lob: Lob, arc: Arc, age: Age) {
  require Arc.of(lob) == arc, age <= lob.duration
  claim arc.at(age) == lob.center_at(lob.release + age)
}

// A millisecond takes the ball under a meter along each axis.
pub proof fn stretch_is_short(lob: Lob, start: Int, end: Int) {
  require lob.is_within_limits(), lob.release <= start <= end <= min(start + 1000, lob.end())
  claim lob.center_at(start).is_within(1000, lob.center_at(end))

  (first, last) = (start - lob.release, end - lob.release)
  move_is_short(lob.start.x, lob.velocity.x, 0, first, last)
  move_is_short(lob.start.y, lob.velocity.y, 0, first, last)
  move_is_short(lob.start.z, lob.velocity.z, lob.gravity, first, last)
}

proof fn move_is_short(start: Int, speed: Speed, gravity: Gravity, first: Age, last: Age) {
  require first <= last <= first + 1000
  claim -1000
    <= flown_to(start, speed, gravity, last) - flown_to(start, speed, gravity, first)
    <= 1000

  product_is_bounded(
    last - first,
    1000,
    2_000_000 * speed - gravity * (first + last),
    1_200_000_000_000,
  )
}

proof fn drift_is_between(drift: Drift, first: Age, age: Age, last: Age) {
  spec from = flown_to(drift.start, drift.speed, 0, first)
  spec to = flown_to(drift.start, drift.speed, 0, last)

  require first <= age <= last

  claim min(from, to) <= flown_to(drift.start, drift.speed, 0, age) <= max(from, to)
}

spec fn rise_by(speed: Int, gravity: Int, age: Int) -> Int {
  2_000_000 * speed * age - gravity * age * age
}

proof fn rise_is_between(speed: Int, gravity: Gravity, first: Age, age: Age, last: Age) {
  spec (from, to) = (rise_by(speed, gravity, first), rise_by(speed, gravity, last))
  spec rise = rise_by(speed, gravity, age)

  require first <= age <= last

  claim min(from, to) <= rise
  claim 4 * rise <= 4 * max(from, to) + gravity * (last - first) * (last - first)

  slope = 2_000_000 * speed - gravity * (first + last)
  bulge = gravity * (age - first) * (last - age)
  prove rise == from + slope * (age - first) + bulge
  prove rise == to - slope * (last - age) + bulge
  prove gravity * (first + last - 2 * age) * (first + last - 2 * age) >= 0
  prove 0 <= 4 * bulge <= gravity * (last - first) * (last - first)
  if slope >= 0 {
    prove slope * (age - first) >= 0 and slope * (last - age) >= 0
    prove from <= rise <= to + bulge
  } else {
    prove slope * (age - first) <= 0 and slope * (last - age) <= 0
    prove to <= rise <= from + bulge
  }
}

proof fn height_is_between(drift: Drift, gravity: Gravity, first: Age, age: Age, last: Age) {
  spec from = flown_to(drift.start, drift.speed, gravity, first)
  spec to = flown_to(drift.start, drift.speed, gravity, last)
  spec bulge = gravity * (last - first) * (last - first) / (8 * second * second) + 1

  require first <= age <= last

  claim min(from, to) <= flown_to(drift.start, drift.speed, gravity, age) <= max(from, to) + bulge

  rise_is_between(drift.speed, gravity, first, age, last)
}
