// What the masks are known to hold, and why a player that the ball touches is never ruled out.

part of whereabouts

spec fn Whereabouts.masks_of(self, spell: Int, group: Int) -> Occupancy {
  @masks.get(spell * @groups + group) else occupancy.vacant
}

spec fn Whereabouts.knows(self, spell: Int, player: Int) -> Bool {
  player >= 0 and @masks_of(spell, player / group_size).knows(player % group_size)
}

// Whether both kinds of mask have that area for a player, in that spell.
spec fn Whereabouts.is_marked(self, spell: Int, player: Int, area: Area) -> Bool {
  0 <= spell < @floors.size
    and 0 <= player < @marked_at.size
    and @floors[spell].covers(@floor, area)
    and @masks_of(spell, player / group_size).covers(@grid, player % group_size, area)
}

spec fn Whereabouts.keeps_marks_of(self, before: Whereabouts, spell: Int) -> Bool {
  every player in 0..before.players() {
    every area: Area {
      if before.is_marked(spell, player, area) { @is_marked(spell, player, area) }
    }
  }
}

// Whether a spot is within the slack of the player's last mark.
spec fn Whereabouts.has_slack_for(self, player: Int, spot: Spot) -> Bool {
  spare = slack >> @lattice.shift
  @marked_at.get(player) is some(some(mark))
    and -spare <= spot.x - mark.x <= spare
    and -spare <= spot.y - mark.y <= spare
}

// Whether a player's way from `start` has been marked, and is no longer than `travel`.
spec fn Whereabouts.has_moved(
  self,
  before: Whereabouts,
  player: Int,
  start: Spot,
  end: poses.Packed,
  travel: Int,
) -> Bool {
  (not end.is_present() or @has_slack_for(player, end.spot))
    and if end.is_present() and end.is_continuous() and before.has_slack_for(player, start) {
      @is_marked(@spell, player, @quantizer.area_between(start, end.spot, @reach))
        and @lattice.steps_between(start, end.spot) <= travel
    } else {
      true
    }
}

// Whether a slot has all that's needed to find a player anywhere on the way between two spots.
pub spec fn Whereabouts.follows(self, slot: Int, player: Int, from: Spot, to: Spot) -> Bool {
  @covers.get(slot) is some(cover)
    and @is_marked(cover.spell, player, @quantizer.area_between(from, to, @reach))
    and @lattice.steps_between(from, to) <= cover.travel + 2
}

pub spec fn Whereabouts.fits(self, row: Row) -> Bool {
  row.slot < @slots() and row.spots.size == @players() and row.postures.size == @players()
}

pub spec fn Whereabouts.is_new(self) -> Bool {
  @frames_in_spell == 0 and every cover in @covers { cover.spell == @spell }
}

// How far back one place in a ring is from another.
spec fn behind(place: Int, newest: Int, size: Int) -> Int {
  if place <= newest { newest - place } else { newest - place + size }
}

// Whether that's the newest slot. A frame that's some spells back is then at least as old as those
// spells are long, so a spell's masks aren't reused while the ring has a frame that needs them.
pub spec fn Whereabouts.is_at(self, newest: Int) -> Bool {
  0 <= newest < @covers.size and @covers[newest].spell == @spell and every slot, cover in @covers {
    (behind(cover.spell, @spell, @floors.size) - 1) * frames_per_spell + @frames_in_spell
      <= behind(slot, newest, @covers.size)
  }
}

// Whether a player who's at that spot in the newest slot is found there, and will be nearby.
pub spec fn Whereabouts.is_ready_for(self, newest: Int, player: Int, spot: Spot) -> Bool {
  @has_slack_for(player, spot) and @follows(newest, player, spot, spot)
}

pub spec fn Whereabouts.ends_with(self, row: Row) -> Bool {
  @is_at(row.slot) and every player in 0..min(row.spots.size, row.postures.size) {
    if row.postures[player].is_present() { @is_ready_for(row.slot, player, row.spots[player]) }
  }
}

spec fn under_ball(course: Course, step: Int) -> Area {
  (x, y) = (course.x_at(step), course.y_at(step))
  Area { low_x: x, high_x: x, low_y: y, high_y: y }
}

// Whether the ball is over a place that's marked for a player, at that step.
pub spec fn Whereabouts.may_meet(self, slot: Int, player: Int, course: Course, step: Int) -> Bool {
  opaque
  @covers.get(slot) is some(cover) and @is_marked(cover.spell, player, under_ball(course, step))
}

proof fn both_cover_less(
  mask: FloorMask,
  ground: Floor,
  masks: Occupancy,
  grid: Grid,
  member: Member,
  area: Area,
  less: Area,
) {
  require mask.covers(ground, area), masks.covers(grid, member, area), area.has_all_of(less)
  claim mask.covers(ground, less) and masks.covers(grid, member, less)

  floor.covers_less(mask, ground, area, less)
}

proof fn less_is_marked(places: Whereabouts, spell: Int, player: Int, area: Area, less: Area) {
  require places.is_marked(spell, player, area), area.has_all_of(less)
  claim places.is_marked(spell, player, less)

  masks = places.masks_of(spell, player / group_size)
  both_cover_less(
    places.floors[spell],
    places.floor,
    masks,
    places.grid,
    player % group_size,
    area,
    less,
  )
}

proof fn slack_is_marked(places: Whereabouts, player: Int, start: Spot, end: Spot) {
  spec area = places.quantizer.area_between(start, end, places.reach)

  require places.has_slack_for(player, start), places.has_slack_for(player, end)

  claim places.is_marked(places.spell, player, area)

  if places.marked_at[player] is some(mark) {
    poses.near_spots_unpack_near(places.quantizer, mark, start, slack)
    marked = places.quantizer.area_between(mark, mark, places.reach + slack)
    less_is_marked(places, places.spell, player, marked, area)
  }
}

pub proof fn near_player_is_found(
  places: Whereabouts,
  slot: Size,
  player: Int,
  from: Spot,
  to: Spot,
  feet: Point,
  course: Course,
  step: Int,
) {
  spec lattice = places.lattice

  require places.follows(slot, player, from, to), places.quantizer.has(from)
  require places.quantizer.area_between(from, to, 0).has(feet.x, feet.y)
  require course.is_near(step, feet.x, feet.y, places.reach)

  claim places.may_meet(slot, player, course, step)
  claim course.is_near(step, lattice.x_of(from), lattice.y_of(from), places.reach_from_spot(slot))

  flight.near_is_over(course, step, feet, places.reach)
  area = places.quantizer.area_between(from, to, places.reach)
  less_is_marked(places, places.covers[slot].spell, player, area, under_ball(course, step))

  poses.feet_are_near_spot(places.quantizer, from, to, feet)
  apart = lattice.steps_between(from, to) * (1 << lattice.shift)
  flight.is_near_too(
    course,
    step,
    feet,
    places.reach,
    lattice.x_of(from),
    lattice.y_of(from),
    apart,
    places.reach_from_spot(slot),
  )
}

pub proof fn met_player_is_on_floor(
  places: Whereabouts,
  slot: Size,
  player: Int,
  course: Course,
  to: Point,
  step: Int,
) {
  require places.may_meet(slot, player, course, step), slot < places.slots()
  require course.leads_to(to), 0 <= step <= course.length
  claim if places.floor.cell_of(course.from, to) is some(cell) { places.is_anyone_near(slot, cell) }

  (mask, x, y) = (places.floors[places.covers[slot].spell], course.x_at(step), course.y_at(step))
  floor.stretch_is_found(mask, places.floor, under_ball(course, step), course.from, to, x, y)
}

// Whether what's marked for a player overlaps the floor under that space.
pub spec fn Whereabouts.is_around(self, slot: Int, player: Int, space: Bounds) -> Bool {
  opaque
  @covers.get(slot) is some(cover)
    and player >= 0
    and @masks_of(cover.spell, player / group_size)
      .overlapping(@grid.footprint(space.low, space.high, 0))
      .has(player % group_size)
}

pub proof fn met_player_is_around(
  places: Whereabouts,
  slot: Size,
  player: Int,
  course: Course,
  step: Int,
  space: Bounds,
) {
  spec (x, y) = (course.x_at(step), course.y_at(step))

  require places.may_meet(slot, player, course, step), slot < places.slots()
  require Area.around(space.low, space.high, 0).has(x, y)

  claim places.is_around(slot, player, space)

  masks = places.masks_of(places.covers[slot].spell, player / group_size)
  occupancy.place_is_found(
    masks,
    places.grid,
    player % group_size,
    under_ball(course, step),
    space,
    x,
    y,
  )
}
