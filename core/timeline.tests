fn timeline_of(times: [Time], capacity: Size, rewind_limit: Time) -> Timeline {
  var timeline = Timeline(capacity, rewind_limit)
  for time in times { _ = timeline.add(time) }
  timeline
}

test "both ends of the rewind window can be judged, and nothing outside it" {
  timeline = timeline_of([100, 200, 300], capacity: 4, rewind_limit: 150)
  expect timeline.locate(300) == Instant { earlier: 2, later: 2, weight: 0 }
  expect timeline.locate(150) == Instant { earlier: 0, later: 1, weight: whole_weight / 2 }
  expect timeline.locate(each(301, Int.max_value())) fails :in_future
  expect timeline.locate(each(149, -1, Int.min_value())) fails :beyond_rewind_limit
}

test "a time that the ring doesn't hold isn't guessed at" {
  expect Timeline(2, 1000).locate(0) fails :not_recorded
  expect timeline_of([100, 200, 300], capacity: 2, rewind_limit: 1000)
    .locate(199) fails :not_recorded
}

test "the longest gap between frames doesn't overflow" {
  last = Int.max_value()
  timeline = timeline_of([0, last], capacity: 2, rewind_limit: last)
  expect timeline.locate(last - 1) == Instant { earlier: 0, later: 1, weight: whole_weight - 1 }
}

type Small = Int where 1 <= it <= 6

test "the ring agrees with a list of every frame" (gaps: List<Small>, capacity: Small, limit: u8) {
  var timeline = Timeline(capacity, limit), times = List<Int>(), now = 0
  for gap in gaps {
    now += gap
    expect timeline.add(now) == times.size % capacity and not timeline.can_add(now)
    times.push(now)
  }

  for time in times.first_items(1).sum() - 1..=now {
    frame = times.find_last_where(each_time => each_time <= time) else -1
    if not times.is_empty() and now - time > limit {
      expect timeline.locate(time) fails :beyond_rewind_limit
    } else if frame < max(0, times.size - capacity) {
      expect timeline.locate(time) fails :not_recorded
    } else {
      next = min(frame + 1, times.size - 1)
      weight = if time == now { 0 } else { (time - times[frame]) * 65536 / gaps[next] }
      expect timeline.locate(time)
        == Instant { earlier: frame % capacity, later: next % capacity, weight }
    }
  }
}

test "a frame is found however far it is from where the average rate puts it" (pause: u8) {
  (before, after) = (each(1, 8, 30), each(0, 7, 30))
  times: List<Time> =
    List.filled_by(before + after, frame => 3 * frame + Int(pause) * Int(frame >= before))
  timeline = timeline_of(times, capacity: times.size, rewind_limit: 1000)
  for time in 0..=times[times.size - 1] {
    expect timeline.locate(time).earlier == times.count(each_time => each_time <= time) - 1
  }
}
