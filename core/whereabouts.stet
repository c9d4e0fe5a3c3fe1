// Says roughly where the players can be at the moments from each frame until the next, so that most
// of them are ruled out without reading a pose.
//
// Players move little in a tick, so a spell of frames shares its masks. Spells are a ring too,
// which outlasts the ring of frames.

part lemmas/whereabouts

import ./floor { Cell, Floor, FloorMask }
import ./flight { Course, Distance }
import ./members { Member, Members, group_size, groups_of }
import ./occupancy { Grid, Occupancy }
import ./poses { Lattice, Quantizer, Spot }
import ./roster { Row }
import ./settings { Settings }
import ./space { Area, Bounds, Point }

const frames_per_spell = 32

// A player is marked with this many millimeters to spare, and not again until they've used them up.
const slack = 200

// A frame's spell, and how far anyone gets from their spot before the next frame. That's in steps
// of the lattice's coarser axis.
data Cover { spell: u32, travel: Travel }

type Travel = u32 where it < 1 << 17

pub type Whereabouts {
  pub readonly quantizer: Quantizer,
  pub readonly lattice: Lattice,
  grid: Grid,
  pub readonly floor: Floor,
  groups: Size,

  // A ball that's further than this from a player's feet, seen from above, misses them.
  pub readonly reach: u32 where it <= 2 * flight.max_length,

  covers: List<Cover>,      // One for each slot.
  floors: List<FloorMask>,  // One for each spell.
  masks: List<Occupancy>,   // A row for each spell, with one for each group.

  // The newest spell, and where each player was last marked in it.
  spell: u32 = 0,
  frames_in_spell: Size = 0,
  marked_at: List<Spot?>,
}
  claim @lattice == @quantizer.lattice() and @groups == groups_of(@marked_at.size)
  claim @masks.size == @floors.size * @groups and @spell < @floors.size <= 1 << 32
  claim @frames_in_spell <= frames_per_spell
  claim every cover in @covers { cover.spell < @floors.size }

  // The spells outlast the frames.
  claim 2 <= @covers.size <= (@floors.size - 1) * frames_per_spell + 1

  // Only players are ever marked, and not the rest of the last group.
  claim every spell in 0..@floors.size {
    every stranger in @marked_at.size..@groups * group_size { not @knows(spell, stranger) }
  }

  claim every player, last in @marked_at {
    if last is some(mark) {
      @is_marked(@spell, player, @quantizer.area_between(mark, mark, @reach + slack))
    }
  }

pub spec fn Whereabouts.slots(self) -> Int { @covers.size }
pub spec fn Whereabouts.players(self) -> Int { @marked_at.size }

pub fn Whereabouts.new(setup: Settings) -> Whereabouts {
  proved require setup.is_valid()
  claim result.is_new() and result.slots() == setup.frames and result.players() == setup.players
  claim result.quantizer == Quantizer(setup.arena) and setup.is_reach(result.reach)

  // This is the most spells that the ring's frames can be in.
  spells = (setup.frames - 1).ceil_div(frames_per_spell) + 1
  if spells > 1 << 32 { panic("no memory holds that many frames") }

  quantizer = Quantizer(setup.arena)
  Whereabouts {
    quantizer,
    lattice: quantizer.lattice(),
    grid: Grid(setup.arena),
    floor: Floor(setup.arena),
    groups: groups_of(setup.players),
    reach: settings.reach(setup),
    covers: List.filled(setup.frames, Cover { spell: 0, travel: 0 }),
    floors: List.filled(spells, floor.bare),
    masks: List.filled(spells * groups_of(setup.players), occupancy.vacant),
    marked_at: List.filled(setup.players, none),
  }
}

// Takes in a new frame, and the way to it from the one before. For the first frame, both are the
// same.
pub fn Whereabouts.add(edit self, earlier: Row, later: Row) {
  proved require @fits(earlier), @fits(later)
  proved require if earlier.slot == later.slot {
    @is_new()
  } else {
    later.slot == (if earlier.slot + 1 < @slots() { earlier.slot + 1 } else { 0 })
      and @ends_with(earlier)
  }

  claim @slots() == old @slots() and @players() == old @players()
  claim @ends_with(later)
  claim earlier.slot == later.slot or every player in 0..@players() {
    (from, to) = (earlier.packed(player), later.packed(player))
    if from.is_present() {
      @follows(earlier.slot, player, from.spot, from.heads_for(to))
    }
  }

  // No other frame loses what was marked for it.
  claim every slot in 0..@slots() {
    every player in 0..@players() {
      every from: Spot {
        every to: Spot {
          if slot != earlier.slot
              and slot != later.slot
              and (old self).follows(slot, player, from, to) {
            @follows(slot, player, from, to)
          }
        }
      }
    }
  }

  claim never panics

  travel = @mark_moves(earlier.spots, later)
  @covers[earlier.slot].travel = travel
  if @frames_in_spell == frames_per_spell {
    @start_spell()
    _ = @mark_moves(later.spots, later)
  }

  @covers[later.slot] = Cover { spell: @spell, travel: 0 }
  @frames_in_spell += 1
  prove every player in 0..@players() {
    spot = later.spots[player]
    if later.postures[player].is_present() { @follows(later.slot, player, spot, spot) }
  } by {
    slack_is_marked(self, player, later.spots[player], later.spots[player])
  }
}

fn Whereabouts.start_spell(edit self) {
  claim @spell == if old @spell + 1 < @floors.size { old @spell + 1 } else { 0 }
  claim @frames_in_spell == 0 and @floors.size == old @floors.size and @players() == old @players()
  claim every spell in 0..@floors.size { spell == @spell or @keeps_marks_of(old self, spell) }
  claim never panics

  @spell = if Int(@spell) + 1 < @floors.size { @spell + 1 } else { 0 }
  @frames_in_spell = 0
  @floors[@spell] = floor.bare
  @masks[@spell * @groups..][..@groups].fill(occupancy.vacant)
  @marked_at.fill(none)
}

// Returns how far anyone travels on the way.
fn Whereabouts.mark_moves(edit self, starts: [Spot], later: Row) -> Travel {
  proved require starts.size == @players(), @fits(later)
  claim @floors.size == old @floors.size and @players() == old @players()
  claim every spell in 0..@floors.size { @keeps_marks_of(old self, spell) }
  claim every player in 0..@players() {
    @has_moved(old self, player, starts[player], later.packed(player), result)
  }

  claim never panics

  spare = slack >> @lattice.shift
  var furthest: Travel = 0
  for player, end in later.spots {
    invariant @floors.size == old @floors.size and @players() == old @players()
    invariant every done in 0..player {
      @has_moved(old self, done, starts[done], later.packed(done), furthest)
    }

    invariant every left in player..@players() { @marked_at[left] == (old @marked_at)[left] }

    if not later.postures[player].is_present() { continue }
    start = if later.postures[player].is_continuous() { starts[player] } else { end }
    furthest = max(furthest, u32(@lattice.steps_between(start, end)))

    // A player who moved here was within the last mark's slack before, and so was all the way.
    if @marked_at[player] is some(mark)
        and max((Int(end.x) - mark.x).abs(), (Int(end.y) - mark.y).abs()) <= spare {
      proof if @has_slack_for(player, start) { slack_is_marked(self, player, start, end) }
      continue
    }

    @mark(player, start, end)
  }

  furthest
}

fn Whereabouts.mark(edit self, player: Size, start: Spot, end: Spot) {
  proved require player < @players()
  claim @floors.size == old @floors.size and @players() == old @players()
  claim every spell in 0..@floors.size { @keeps_marks_of(old self, spell) }
  claim @is_marked(@spell, player, @quantizer.area_between(start, end, @reach))
  claim @marked_at == (old @marked_at).with_item_at(player, end)
  claim never panics

  (from, to) = (@quantizer.point_over(start), @quantizer.point_over(end))
  @floors[@spell].mark(@floor, from, to, @reach + slack)
  @masks[@spell * @groups + player / group_size].mark(
    player % group_size,
    @grid.footprint(from, to, @reach + slack),
  )
  @marked_at[player] = end

  spec (mask, own_masks) = (@floors[@spell], @masks_of(@spell, player / group_size))
  spec area = Area.around(from, to, @reach + slack)
  proof both_cover_less(
    mask,
    @floor,
    own_masks,
    @grid,
    player % group_size,
    area,
    Area.around(from, to, @reach),
  )
  proof both_cover_less(
    mask,
    @floor,
    own_masks,
    @grid,
    player % group_size,
    area,
    Area.around(to, to, @reach + slack),
  )
}

// If this is false, a short stretch whose middle is in that cell of the arena's floor touches
// nobody.
pub inline fn Whereabouts.is_anyone_near(self, slot: Size, cell: Cell) -> Bool {
  proved require slot < @slots()
  claim never panics

  @floors[@covers[slot].spell].has(cell)
}

// The members of a group whom the course's first steps may touch.
pub inline fn Whereabouts.near(
  self,
  slot: Size,
  group: Size,
  course: Course,
  steps: Distance,
) -> Members {
  proved require slot < @slots(), group < groups_of(@players())
  claim every member: Member {
    if result.has(member) { group * group_size + member < @players() }
  }

  claim every member: Member {
    every step in 0..=steps {
      if @may_meet(slot, group * group_size + member, course, step) { result.has(member) }
    }
  }

  claim never panics

  spell = @covers[slot].spell
  found = @masks[spell * @groups + group].overlapping(@grid.footprint_of(course, steps))
  prove every member: Member {
    if found.has(member) { @knows(spell, group * group_size + member) }
  }

  prove every member: Member {
    every step in 0..=steps {
      if @may_meet(slot, group * group_size + member, course, step) { found.has(member) }
    }
  } by {
    occupancy.course_is_found(
      @masks_of(spell, group),
      @grid,
      member,
      under_ball(course, step),
      course,
      step,
      steps,
    )
  }

  found
}

// The members of a group whom a ball inside that space may touch.
pub inline fn Whereabouts.around(self, slot: Size, group: Size, space: Bounds) -> Members {
  proved require slot < @slots(), group < groups_of(@players())
  claim every member: Member {
    result.has(member) == @is_around(slot, group * group_size + member, space)
  }

  claim never panics

  @masks[@covers[slot].spell * @groups + group].overlapping(
    @grid.footprint(space.low, space.high, 0)
  )
}

// How far from a player's spot in that slot the ball can be, when it touches them.
pub inline fn Whereabouts.reach_from_spot(self, slot: Size) -> Int {
  proved require slot < @slots()
  claim 0 <= result <= 1 << 34
  claim never panics

  // A spot can be up to a step off along each axis, which is under two in all.
  @reach + ((Int(@covers[slot].travel) + 2) << @lattice.shift)
}
