// Lemmas about how a timeline's minutes are counted.

part of timeline

spec fn Timeline.start_of(self, at: Int) -> Int {
  if 0 <= at < @marks.size { @marks[at].minute } else { @day.length }
}

// Only the mark at the start of a stretch can make its minutes count.
proof fn count_of_stretch(timeline: Timeline, at: Int, end: Int, light: Light) {
  require 0 <= at < timeline.marks.size
  require timeline.start_of(at) < end <= timeline.start_of(at + 1)
  decreases end - timeline.start_of(at)
  claim timeline.count_before(end, light) - timeline.count_before(timeline.start_of(at), light)
    == if timeline.marks[at].stage != :seen(light) {
      0
    } else if at + 1 < timeline.marks.size and timeline.marks[at + 1].stage == :seen(light) {
      end - timeline.start_of(at)
    } else {
      1
    }

  if end - 1 > timeline.start_of(at) { count_of_stretch(timeline, at, end - 1, light) }
}

// How many minutes count as this light, from one mark up to the next.
spec fn minutes_from(marks: [Mark], at: Int, light: Light) -> Int {
  if not 0 <= at < marks.size or marks[at].stage != :seen(light) { return 0 }
  if at + 1 == marks.size or marks[at + 1].stage != :seen(light) { return 1 }
  marks[at + 1].minute - marks[at].minute
}

spec fn minutes_before(marks: [Mark], end: Int, light: Light) -> Int {
  claim result.abs() <= minutes_per_day * max(end, 0)

  if end <= 0 {
    0
  } else {
    minutes_before(marks, end - 1, light) + minutes_from(marks, end - 1, light)
  }
}

proof fn marks_count_minutes(timeline: Timeline, end: Int, light: Light) {
  require 0 <= end <= timeline.marks.size
  decreases end
  claim minutes_before(timeline.marks, end, light)
    == timeline.count_before(timeline.start_of(end), light)

  if end > 0 {
    marks_count_minutes(timeline, end - 1, light)
    count_of_stretch(timeline, end - 1, timeline.start_of(end), light)
  }
}

proof fn every_minute_has_one_kind(timeline: Timeline, end: Int) {
  require end >= 0
  decreases end
  claim timeline.count_before(end, :sun)
      + timeline.count_before(end, :shade)
      + range_list(0, end).count(minute => not timeline.is_resolved(minute))
    == end

  if end > 0 { every_minute_has_one_kind(timeline, end - 1) }
}

proof fn nothing_is_left(timeline: Timeline) {
  claim timeline.is_fully_seen()
    == every minute in 0..timeline.day.length { timeline.is_resolved(minute) }

  prove every mark in timeline.marks {
    if timeline.is_resolved(mark.minute) { mark.stage is :seen(_) }
  }
}

proof fn gap_is_within_step(day: Day, earlier: Minute, later: Minute) {
  require skips_no_coarse_time(day, earlier, later)
  claim later - earlier <= day.coarse_step

  // A wider gap would have the next multiple of the step inside it.
  spec next = (earlier / day.coarse_step + 1) * day.coarse_step
  if next < later { is_not_coarse_between(day, earlier, next, later) }
}

proof fn is_not_coarse_between(day: Day, earlier: Minute, minute: Minute, later: Minute) {
  require skips_no_coarse_time(day, earlier, later) and earlier < minute < later
  claim minute % day.coarse_step != 0
}

proof fn counts_are_within_truth(timeline: Timeline, truth: [Light], end: Int) {
  require 0 <= end <= truth.size
  require every minute in 0..truth.size {
    every light: Light {
      if timeline.counts_as(minute, light) { truth[minute] == light }
    }
  }

  decreases end
  claim timeline.count_before(end, :sun) <= truth[..end].count(light => light is :sun)
  claim timeline.count_before(end, :shade) <= truth[..end].count(light => light is :shade)
  claim truth[..end].count(light => light is :sun) + truth[..end].count(light => light is :shade)
    == end

  if end > 0 { counts_are_within_truth(timeline, truth, end - 1) }
}

pub proof fn due_is_needed(timeline: Timeline, at: Int) {
  require 0 <= at < timeline.marks.size and timeline.marks[at].stage is :due
  claim any need: Need {
    timeline.needs(need) and need.last_reach == timeline.last_reach(timeline.marks[at].minute)
  }

  spec minute = timeline.marks[at].minute
  spec is_coarse = timeline.day.is_coarse(minute)
  spec gap = if is_coarse {
    0
  } else {
    timeline.marks[at + 1].minute - timeline.marks[at - 1].minute
  }

  prove timeline.needs_at(at, Need {
    minute,
    is_coarse,
    gap,
    last_reach: timeline.last_reach(minute),
  })
}
