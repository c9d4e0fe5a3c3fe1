// Why an arc is where its lob says, and stays near the straight line between two of its points.

part of arcs

pub proof fn arc_follows_lob(lob: Lob, arc: Arc, age: Age) {
  require Arc.of(lob) == arc, age <= lob.duration
  claim arc.at(age) == lob.center_at(lob.release + age)
}

// A millisecond takes the ball under a meter along each axis.
pub proof fn stretch_is_short(lob: Lob, start: Int, end: Int) {
  require lob.is_within_limits(), lob.release <= start <= end <= min(start + 1000, lob.end())
  claim lob.center_at(start).is_within(1000, lob.center_at(end))

  (first, last) = (start - lob.release, end - lob.release)

  // The ball can't get far along x in so short a time.
  move_is_short(lob.start.x, lob.velocity.x, 0, first, last)
  move_is_short(lob.start.y, lob.velocity.y, 0, first, last)  // The same goes for each axis.
  move_is_short(lob.start.z, lob.velocity.z, lob.gravity, first, last)
}

proof fn move_is_short(start: Int, speed: Speed, gravity: Gravity, first: Age, last: Age) {
  require first <= last <= first + 1000
  claim -1000
    <= flown_to(start, speed, gravity, last) - flown_to(start, speed, gravity, first)
    <= 1000
}

proof fn drift_is_between(drift: Drift, first: Age, age: Age, last: Age) {
  spec from = flown_to(drift.start, drift.speed, 0, first)
  spec to = flown_to(drift.start, drift.speed, 0, last)

  require first <= age <= last

  claim min(from, to) <= flown_to(drift.start, drift.speed, 0, age) <= max(from, to)
}

spec fn rise_by(speed: Int, gravity: Int, age: Int) -> Int {
  2_000_000 * speed * age - gravity * age * age
}

proof fn rise_is_between(speed: Int, gravity: Gravity, first: Age, age: Age, last: Age) {
  spec (from, to) = (rise_by(speed, gravity, first), rise_by(speed, gravity, last))
  spec rise = rise_by(speed, gravity, age)

  require first <= age <= last

  claim min(from, to) <= rise
  claim 4 * rise <= 4 * max(from, to) + gravity * (last - first) * (last - first)

  slope = 2_000_000 * speed - gravity * (first + last)
  bulge = gravity * (age - first) * (last - age)
  prove rise == from + slope * (age - first) + bulge
  prove rise == to - slope * (last - age) + bulge
  prove gravity * (first + last - 2 * age) * (first + last - 2 * age) >= 0
  prove 0 <= 4 * bulge <= gravity * (last - first) * (last - first)
  if slope >= 0 {
    prove slope * (age - first) >= 0 and slope * (last - age) >= 0
    prove from <= rise <= to + bulge
  } else {
    prove slope * (age - first) <= 0 and slope * (last - age) <= 0
    prove to <= rise <= from + bulge
  }
}

proof fn height_is_between(drift: Drift, gravity: Gravity, first: Age, age: Age, last: Age) {
  spec from = flown_to(drift.start, drift.speed, gravity, first)
  spec to = flown_to(drift.start, drift.speed, gravity, last)
  spec bulge = gravity * (last - first) * (last - first) / (8 * second * second) + 1

  require first <= age <= last

  claim min(from, to) <= flown_to(drift.start, drift.speed, gravity, age) <= max(from, to) + bulge

  rise_is_between(drift.speed, gravity, first, age, last)
}

proof fn place_is_near_chord(
  start: Int,
  speed: Int,
  gravity: Gravity,
  first: Age,
  age: Age,
  last: Age,
) {
  spec (from, to) = (flown_to(start, speed, gravity, first), flown_to(start, speed, gravity, last))
  spec place = flown_to(start, speed, gravity, age)
  spec (done, whole) = (age - first, last - first)

  require first <= age < last <= first + 1000

  claim is_near_line(place, from, to, done, whole)

  unit = 2_000_000_000_000
  (low, middle, high) =
    (rise_by(speed, gravity, first), rise_by(speed, gravity, age), rise_by(speed, gravity, last))
  bulge = gravity * done * (whole - done)

  // These are what rounding takes off each of the three.
  (a, b, c) =
    (low - (from - start) * unit, middle - (place - start) * unit, high - (to - start) * unit)
  prove ((place - from) * whole - (to - from) * done) * unit
    == a * (whole - done) + c * done + (bulge - b) * whole  // The gap is only those and the bulge.
  prove 0 <= a * (whole - done) <= unit * (whole - done)
  prove 0 <= c * done <= unit * done
  product_is_bounded(bulge, 50_000_000_000, whole, whole)
  prove 0 <= b * whole <= unit * whole
}

pub proof fn ball_is_near_chord(lob: Lob, start: Int, time: Int, end: Int) {
  spec (from, center, to) = (lob.center_at(start), lob.center_at(time), lob.center_at(end))

  require lob.is_within_limits(), lob.release <= start <= time < end <= min(start + 1000, lob.end())

  claim is_near_line(center.x, from.x, to.x, time - start, end - start)
  claim is_near_line(center.y, from.y, to.y, time - start, end - start)
  claim is_near_line(center.z, from.z, to.z, time - start, end - start)

  (first, age, last) = (start - lob.release, time - lob.release, end - lob.release)
  place_is_near_chord(lob.start.x, lob.velocity.x, 0, first, age, last)
  place_is_near_chord(lob.start.y, lob.velocity.y, 0, first, age, last)
  place_is_near_chord(lob.start.z, lob.velocity.z, lob.gravity, first, age, last)
}
