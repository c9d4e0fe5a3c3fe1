// The times of the frames in the ring. This decides which moments can be judged, and which two
// slots each one is made from. What the slots hold is kept elsewhere.

// Microseconds on the server's clock, from any start that it likes.
pub type Time = Int where it >= 0

// How far a moment is from one frame to the next, out of `whole_weight`.
pub type Weight = Int where 0 <= it < whole_weight

pub const weight_bits = 16
pub const whole_weight = 1 << weight_bits

// Why a moment can't be judged. `not_recorded` is for a time that the rewind limit allows, but that
// is before the oldest frame in the ring, and for every time while the ring is empty.
pub type BadTime = in_future | beyond_rewind_limit | not_recorded

// A moment, as the slots of the last frame at or before it and of the frame after that. At the
// newest frame's own time, both slots are that frame's.
pub data Instant { earlier: Size, later: Size, weight: Weight }

// How many frames' times are compared at once, around a guess.
const window = 8

pub type Timeline {
  // The ring's times, twice over, so that the frames are always in one run from `oldest_slot`.
  times: List<Time>,
  slots: Size,
  oldest_slot: Size = 0,
  pub readonly count: Size = 0,
  pub readonly rewind_limit: Time,

  // The moments that can be judged, of which there are none at first.
  earliest: Time = 1,
  latest: Time = 0,

  // The average number of frames in a microsecond, out of 2^64.
  frame_rate: u64 = 0,
} where times.size == 2 * slots and oldest_slot < slots and count <= slots
  claim every slot in 0..@slots { @times[slot] == @times[slot + @slots] }
  claim if @count == 0 {
    @earliest > @latest
  } else {
    @latest == @time_of(@count - 1) and @earliest == max(@time_of(0), @latest - @rewind_limit)
  }

  claim every later in 0..@count {
    every earlier in 0..later { @time_of(earlier) < @time_of(later) }
  }

pub fn Timeline.new(capacity: Size, rewind_limit: Time) -> Timeline {
  require capacity > 0
  claim result.count == 0 and result.capacity() == capacity and result.rewind_limit == rewind_limit

  Timeline { times: List.filled(2 * capacity, 0), slots: capacity, rewind_limit }
}

pub fn Timeline.capacity(self) -> Size { @slots }

// Frames are numbered from the oldest, which is 0.
pub fn Timeline.slot_of(self, frame: Size) -> Size {
  require frame <= @slots

  slot = @oldest_slot + frame
  if slot < @slots { slot } else { slot - @slots }
}

pub fn Timeline.time_of(self, frame: Size) -> Time {
  require frame < @count

  @times[@oldest_slot + frame]
}

pub fn Timeline.newest_slot(self) -> Size? {
  if @count == 0 { none } else { @slot_of(@count - 1) }
}

pub fn Timeline.now(self) -> Time? {
  if @count == 0 { none } else { @time_of(@count - 1) }
}

pub fn Timeline.can_add(self, time: Time) -> Bool { @count == 0 or time > @time_of(@count - 1) }

// Adds a frame, in place of the oldest one if the ring is full, and returns its slot.
pub fn Timeline.add(edit self, time: Time) -> Size {
  require @can_add(time)
  claim @now() == time and @newest_slot() == result and result < @capacity()
  claim result == (old self).slot_of(old @count)
  claim @capacity() == old @capacity() and @rewind_limit == old @rewind_limit

  // Only the oldest frame is ever dropped, and only if there's no room. The others stay in their
  // slots.
  claim @count == min(old @count + 1, @capacity())
  claim every frame in 0..@count - 1 {
    before = frame + old @count + 1 - @count
    @time_of(frame) == (old self).time_of(before)
      and @slot_of(frame) == (old self).slot_of(before)
      and @slot_of(frame) != result
  }

  claim never panics

  proof if @count > 1 { ticks_take_time(self, @count - 1, 1) }
  (slot, second_slot) = (@slot_of(@count), @slot_of(1))
  (@times[slot], @times[slot + @slots]) = (time, time)
  if @count < @slots { @count += 1 } else { @oldest_slot = second_slot }

  oldest = @times[@oldest_slot]
  (@earliest, @latest) = (max(oldest, time - @rewind_limit), time)
  @frame_rate = rate_of(@count - 1, time - oldest)

  slot
}

fn rate_of(ticks: Size, span: Time) -> u64 {
  proved require ticks <= span
  claim never panics

  u64.max_value() / u64(max(span, 1)) * u64(ticks)
}

// Each tick takes at least a microsecond.
proof fn ticks_take_time(line: Timeline, later: Int, earlier: Int) {
  require 0 <= earlier <= later < line.count
  claim line.time_of(later) - line.time_of(earlier) >= later - earlier

  if earlier < later { ticks_take_time(line, later - 1, earlier) }
}

pub inline fn Timeline.locate(self, time: Int) -> Instant fails BadTime {
  claim fails
    == (@count == 0
      or time > @time_of(@count - 1)
      or time < @time_of(@count - 1) - @rewind_limit
      or time < @time_of(0))
  claim if @now() is some(newest) and time > newest { fails :in_future }
  claim if @now() is some(newest) and time < newest - @rewind_limit { fails :beyond_rewind_limit }
  claim if succeeds {
    any frame in 0..@count {
      @is_last_by(frame, time) and result == @instant_after(frame, time)
    }
  }

  claim if succeeds { result == @instant_at(time) }

  @instant_in(@slot_at(time), time)
}

// Returns the slot of the last frame at or before a time that can be judged.
pub inline fn Timeline.slot_at(self, time: Int) -> Size fails BadTime {
  claim succeeds == @can_rewind_to(time)
  claim if @now() is some(newest) and time > newest { fails :in_future }
  claim if @now() is some(newest) and time < newest - @rewind_limit { fails :beyond_rewind_limit }
  claim if succeeds { result == @slot_of(@frame_at(time)) and result < @capacity() }
  claim never panics

  if not @earliest <= time <= @latest { fail @fault_of(time) }
  @slot_of(@last_frame_by(time))
}

// The slot has to be the one that `slot_at` gives for that time.
pub inline fn Timeline.instant_in(self, earlier: Size, time: Time) -> Instant {
  proved require @can_rewind_to(time), earlier == @slot_of(@frame_at(time))
  claim result == @instant_at(time) and result.earlier < @capacity() and result.later < @capacity()
  claim never panics

  if time == @latest { return Instant { earlier, later: earlier, weight: 0 } }

  (start, end) = (@times[earlier], @times[earlier + 1])
  later = if earlier + 1 < @slots { earlier + 1 } else { 0 }
  Instant { earlier, later, weight: weight_of(time - start, end - start) }
}

// The time of the first frame after a moment, whose slot has to be the one that `slot_at` gives.
pub inline fn Timeline.next_time(self, slot: Size) -> Time {
  proved require slot < @capacity()
  claim every time: Int {
    if @can_rewind_to(time) and time != @now() and slot == @slot_of(@frame_at(time)) {
      result == @time_after(time)
    }
  }

  claim never panics

  @times[slot + 1]
}

// Why a time that can't be judged is refused.
fn Timeline.fault_of(self, time: Int) -> BadTime {
  now = @now() else return :not_recorded
  if time > now { return :in_future }
  if time < now - @rewind_limit { :beyond_rewind_limit } else { :not_recorded }
}

pub spec fn Timeline.can_rewind_to(self, time: Int) -> Bool {
  @now() is some(now) and now - @rewind_limit <= time <= now and time >= @time_of(0)
}

// The last frame at or before a time that can be judged.
pub spec fn Timeline.frame_at(self, time: Int) -> Int {
  opaque

  claim 0 <= result < max(@count, 1)
  claim if @count > 0 and @time_of(0) <= time { @is_last_by(result, time) }

  @last_by_among(@count, time)
}

spec fn Timeline.last_by_among(self, frames: Int, time: Int) -> Int {
  require 0 <= frames <= @count
  claim 0 <= result < max(frames, 1)
  claim result == 0 or @time_of(result) <= time
  claim every later in result + 1..frames { time < @time_of(later) }

  if frames <= 1 { return 0 }
  if @time_of(frames - 1) <= time { frames - 1 } else { @last_by_among(frames - 1, time) }
}

pub spec fn Timeline.instant_at(self, time: Int) -> Instant {
  require @can_rewind_to(time)

  @instant_after(@frame_at(time), time)
}

// Whether there's a frame at just that time.
pub spec fn Timeline.has_frame_at(self, time: Int) -> Bool {
  @count > 0 and @time_of(@frame_at(time)) == time
}

// The time of the first frame after a time that can be judged, or else of the newest.
pub spec fn Timeline.time_after(self, time: Int) -> Int {
  if @count == 0 { time } else { @time_of(min(@frame_at(time) + 1, @count - 1)) }
}

pub proof fn next_frame_is_later(line: Timeline, time: Int) {
  spec next = line.time_after(time)

  require line.can_rewind_to(time), time != line.now()

  claim time < next and line.can_rewind_to(next) and line.has_frame_at(next)
}

// Whether that frame is the last one at or before the time.
pub spec fn Timeline.is_last_by(self, frame: Int, time: Int) -> Bool {
  0 <= frame < @count
    and @time_of(frame) <= time
    and (frame == @count - 1 or time < @time_of(frame + 1))
}

spec fn Timeline.instant_after(self, frame: Size, time: Time) -> Instant {
  require @is_last_by(frame, time)

  if frame == @count - 1 {
    return Instant { earlier: @slot_of(frame), later: @slot_of(frame), weight: 0 }
  }

  weight = (time - @time_of(frame)) * whole_weight / (@time_of(frame + 1) - @time_of(frame))
  Instant { earlier: @slot_of(frame), later: @slot_of(frame + 1), weight }
}

// Ticks are nearly even, so the frame is almost always close to where the average rate puts it.
inline fn Timeline.last_frame_by(self, time: Int) -> Size {
  require @count > 0, @earliest <= time <= @latest
  claim result < @count and @is_last_by(result, time)
  claim never panics

  if @count >= window {
    frames_back = Int(u64(@latest - time).mul_high(@frame_rate))
    first = (@count - 1 - frames_back - window / 2).clamp(0, @count - window)
    nearby = @times[@oldest_slot + first..][..window]
    var passed: u8 = 0
    for k in 0..window {
      passed |= if nearby[k] <= time { u8(1) << k } else { 0 }
    }

    if passed != 0 and passed != 0xff { return first + passed.bit_width() - 1 }
  }

  if time == @latest { @count - 1 } else { @search_for(time) }
}

// A binary search whose number of passes doesn't depend on the time, so it predicts well.
fn Timeline.search_for(self, time: Int) -> Size {
  require @count > 0, @time_of(0) <= time
  claim result < @count and @is_last_by(result, time)

  var frame: Size = 0, left = @count
  while left > 1 {
    invariant left >= 1 and frame + left <= @count and @time_of(frame) <= time
    invariant every later in frame + left..@count { time < @time_of(later) }

    half = left / 2
    frame += half * Int(@time_of(frame + half) <= time)
    left -= half
  }

  frame
}

inline fn weight_of(elapsed: Time, gap: Time) -> Weight {
  require elapsed < gap

  if elapsed < 1 << 47 { return elapsed * whole_weight / gap }
  Int(i128(elapsed) * whole_weight / gap)
}
