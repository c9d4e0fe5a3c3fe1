// The times of the frames in the ring. This decides which moments can be judged, and which two
// slots each one is made from. What the slots hold is kept elsewhere.

// Microseconds on the server's clock, from any start that it likes.
pub type Time = Int where it >= 0

// How far a moment is from one frame to the next, out of `whole_weight`.
pub type Weight = Int where 0 <= it < whole_weight

pub const weight_bits = 16
pub const whole_weight = 1 << weight_bits

// Why a moment can't be judged. `not_recorded` is for a time that the rewind limit allows, but that
// is before the oldest frame in the ring, and for every time while the ring is empty.
pub type BadTime = in_future | beyond_rewind_limit | not_recorded

// A moment, as the slots of the last frame at or before it and of the frame after that. At the
// newest frame's own time, both slots are that frame's.
pub data Instant { earlier: Size, later: Size, weight: Weight }

pub type Timeline {
  times: List<Time>,
  oldest_slot: Size,
  pub readonly count: Size,
  pub readonly rewind_limit: Time,
} where oldest_slot < times.size and count <= times.size
  claim every later in 0..@count {
    every earlier in 0..later { @time_of(earlier) < @time_of(later) }
  }

pub fn Timeline.new(capacity: Size, rewind_limit: Time) -> Timeline {
  require capacity > 0
  claim result.count == 0 and result.capacity() == capacity and result.rewind_limit == rewind_limit

  Timeline { times: List.filled(capacity, 0), oldest_slot: 0, count: 0, rewind_limit }
}

pub fn Timeline.capacity(self) -> Size { @times.size }

// Frames are numbered from the oldest, which is 0.
pub fn Timeline.slot_of(self, frame: Size) -> Size {
  require frame <= @times.size

  slot = @oldest_slot + frame
  if slot < @times.size { slot } else { slot - @times.size }
}

pub fn Timeline.time_of(self, frame: Size) -> Time {
  require frame < @count

  @times[@slot_of(frame)]
}

pub fn Timeline.newest_slot(self) -> Size? {
  if @count == 0 { none } else { @slot_of(@count - 1) }
}

pub fn Timeline.now(self) -> Time? {
  if @count == 0 { none } else { @time_of(@count - 1) }
}

pub fn Timeline.can_add(self, time: Time) -> Bool { @count == 0 or time > @time_of(@count - 1) }

// Adds a frame, in place of the oldest one if the ring is full, and returns its slot.
pub fn Timeline.add(edit self, time: Time) -> Size {
  require @can_add(time)
  claim @now() == time and @newest_slot() == result and result < @capacity()
  claim @capacity() == old @capacity() and @rewind_limit == old @rewind_limit

  // Only the oldest frame is ever dropped, and only if there's no room. The others stay in their
  // slots.
  claim @count == min(old @count + 1, @capacity())
  claim every frame in 0..@count - 1 {
    before = frame + old @count + 1 - @count
    @time_of(frame) == (old self).time_of(before)
      and @slot_of(frame) == (old self).slot_of(before)
      and @slot_of(frame) != result
  }

  (slot, second_slot) = (@slot_of(@count), @slot_of(1))
  @times[slot] = time
  if @count < @times.size { @count += 1 } else { @oldest_slot = second_slot }
  prove every frame in 0..@count - 1 {
    @time_of(frame) == (old self).time_of(frame + old @count + 1 - @count)
  }

  slot
}

pub fn Timeline.locate(self, time: Int) -> Instant fails BadTime {
  claim fails
    == (@count == 0
      or time > @time_of(@count - 1)
      or time < @time_of(@count - 1) - @rewind_limit
      or time < @time_of(0))
  claim if @now() is some(newest) and time > newest { fails :in_future }
  claim if @now() is some(newest) and time < newest - @rewind_limit { fails :beyond_rewind_limit }
  claim if succeeds {
    any frame in 0..@count {
      @is_last_by(frame, time) and result == @instant_after(frame, time)
    }
  }

  now = @now() else fail :not_recorded
  if time > now { fail :in_future }
  if time < now - @rewind_limit { fail :beyond_rewind_limit }
  if time < @time_of(0) { fail :not_recorded }

  frame = @last_frame_by(time)
  earlier = @slot_of(frame)
  if frame == @count - 1 { return Instant { earlier, later: earlier, weight: 0 } }

  later = @slot_of(frame + 1)
  Instant {
    earlier,
    later,
    weight: weight_of(time - @times[earlier], @times[later] - @times[earlier]),
  }
}

// Whether that frame is the last one at or before the time.
pub spec fn Timeline.is_last_by(self, frame: Int, time: Int) -> Bool {
  0 <= frame < @count
    and @time_of(frame) <= time
    and (frame == @count - 1 or time < @time_of(frame + 1))
}

spec fn Timeline.instant_after(self, frame: Size, time: Time) -> Instant {
  require @is_last_by(frame, time)

  if frame == @count - 1 {
    return Instant { earlier: @slot_of(frame), later: @slot_of(frame), weight: 0 }
  }

  weight = (time - @time_of(frame)) * whole_weight / (@time_of(frame + 1) - @time_of(frame))
  Instant { earlier: @slot_of(frame), later: @slot_of(frame + 1), weight }
}

// A binary search whose number of passes doesn't depend on the time, so it predicts well.
fn Timeline.last_frame_by(self, time: Int) -> Size {
  require @count > 0, @time_of(0) <= time
  claim result < @count and @is_last_by(result, time)

  var frame: Size = 0, left = @count
  while left > 1 {
    invariant left >= 1 and frame + left <= @count and @time_of(frame) <= time
    invariant every later in frame + left..@count { time < @time_of(later) }

    half = left / 2
    frame += half * Int(@time_of(frame + half) <= time)
    left -= half
  }

  frame
}

fn weight_of(elapsed: Time, gap: Time) -> Weight {
  require elapsed < gap

  Int(i128(elapsed) * whole_weight / gap)
}
