// Says roughly where the players can be at the moments from each frame until the next, so that most
// of them are ruled out without reading a pose.
//
// Players move little in a tick, so a spell of frames shares its masks. Spells are a ring too,
// which outlasts the ring of frames.

import ./floor { Cell, Floor, FloorMask }
import ./flight { Course, Distance }
import ./members { Members, group_size, groups_of }
import ./occupancy { Grid, Occupancy }
import ./poses { Lattice, Quantizer, Spot }
import ./roster { Row }
import ./settings { Settings }

const frames_per_spell = 32

// A player is marked with this many millimeters to spare, and not again until they've used them up.
const slack = 200

// A frame's spell, and how far anyone gets from their spot before the next frame. That's in steps
// of the lattice's coarser axis.
data Cover { spell: u32, stray: u32 }

pub type Whereabouts {
  quantizer: Quantizer,
  pub readonly lattice: Lattice,
  grid: Grid,
  pub readonly floor: Floor,
  groups: Size,

  // A ball that's further than this from a player's feet, seen from above, misses them.
  reach: u32,

  covers: List<Cover>,      // One for each slot.
  floors: List<FloorMask>,  // One for each spell.
  masks: List<Occupancy>,   // A row for each spell, with one for each group.

  // The newest spell, and where each player was last marked in it.
  spell: u32 = 0,
  frames_in_spell: Size = 0,
  marked_at: List<Spot?>,
}

pub fn Whereabouts.new(setup: Settings) -> Whereabouts {
  proved require setup.is_valid()

  // This is the most spells that the ring's frames can be in.
  spells = (setup.frames - 1).ceil_div(frames_per_spell) + 1
  quantizer = Quantizer(setup.arena)
  Whereabouts {
    quantizer,
    lattice: quantizer.lattice(),
    grid: Grid(setup.arena),
    floor: Floor(setup.arena),
    groups: groups_of(setup.players),
    reach: settings.reach(setup),
    covers: List.filled(setup.frames, Cover { spell: 0, stray: 0 }),
    floors: List.filled(spells, floor.bare),
    masks: List.filled(spells * groups_of(setup.players), occupancy.vacant),
    marked_at: List.filled(setup.players, none),
  }
}

// Takes in a new frame, and the way to it from the one before. For the first frame, both are the
// same.
pub fn Whereabouts.add(edit self, earlier: Row, later: Row) {
  @covers[earlier.slot].stray = @mark_moves(earlier.spots, later)
  if @frames_in_spell == frames_per_spell {
    @start_spell()
    _ = @mark_moves(later.spots, later)
  }

  @covers[later.slot] = Cover { spell: @spell, stray: 0 }
  @frames_in_spell += 1
}

fn Whereabouts.start_spell(edit self) {
  @spell = u32((Int(@spell) + 1) % @floors.size)
  @frames_in_spell = 0
  @floors[@spell] = floor.bare
  @masks[@spell * @groups..][..@groups].fill(occupancy.vacant)
  @marked_at.fill(none)
}

// Returns how far anyone strays on the way.
fn Whereabouts.mark_moves(edit self, starts: [Spot], later: Row) -> u32 {
  spare = slack >> @lattice.shift
  var furthest = 0
  for player, end in later.spots {
    if not later.postures[player].is_present() { continue }
    start = if later.postures[player].is_continuous() { starts[player] } else { end }
    furthest = max(furthest, @lattice.steps_between(start, end))

    // A player who moved here was within the last mark's slack before, and so was all the way.
    if @marked_at[player] is some(mark)
        and max((Int(end.x) - mark.x).abs(), (Int(end.y) - mark.y).abs()) <= spare {
      continue
    }

    @mark(player, start, end)
  }

  u32(furthest)
}

fn Whereabouts.mark(edit self, player: Size, start: Spot, end: Spot) {
  (from, to) = (@quantizer.point_over(start), @quantizer.point_over(end))
  @floors[@spell].mark(@floor, from, to, @reach + slack)
  @masks[@spell * @groups + player / group_size].mark(
    player % group_size,
    @grid.footprint(from, to, @reach + slack),
  )
  @marked_at[player] = end
}

// If this is false, a short stretch whose middle is in that cell of the arena's floor touches
// nobody.
pub inline fn Whereabouts.is_anyone_near(self, slot: Size, cell: Cell) -> Bool {
  @floors[@covers[slot].spell].has(cell)
}

// The members of a group whom the course's first steps may touch.
pub inline fn Whereabouts.near(
  self,
  slot: Size,
  group: Size,
  course: Course,
  steps: Distance,
) -> Members {
  @masks[@covers[slot].spell * @groups + group].overlapping(@grid.footprint_of(course, steps))
}

// How far from a player's spot in that slot the ball can be, when it touches them.
pub inline fn Whereabouts.reach_from_spot(self, slot: Size) -> Int {
  // A spot can be up to a step off along each axis, which is under two in all.
  @reach + ((Int(@covers[slot].stray) + 2) << @lattice.shift)
}
