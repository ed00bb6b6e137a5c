// Lemmas about how a timeline's minutes are counted.

part of timeline

spec fn Timeline.start_of(self, at: Int) -> Int {
  if 0 <= at < @marks.size { @marks[at].minute } else { @day.length }
}

// Only the mark at the start of a stretch can make its minutes count.
proof fn count_of_stretch(timeline: Timeline, at: Int, end: Int, light: Light) {
  require 0 <= at < timeline.marks.size
  require timeline.start_of(at) < end <= timeline.start_of(at + 1)
  decreases end - timeline.start_of(at)
  claim timeline.count_before(end, light) - timeline.count_before(timeline.start_of(at), light)
    == if timeline.marks[at].stage != :seen(light) {
      0
    } else if at + 1 < timeline.marks.size and timeline.marks[at + 1].stage == :seen(light) {
      end - timeline.start_of(at)
    } else {
      1
    }

  if end - 1 > timeline.start_of(at) { count_of_stretch(timeline, at, end - 1, light) }
}

proof fn marks_count_minutes(timeline: Timeline, end: Int, light: Light) {
  require 0 <= end <= timeline.marks.size
  decreases end
  claim minutes_before(timeline.marks, end, light)
    == timeline.count_before(timeline.start_of(end), light)

  if end > 0 {
    marks_count_minutes(timeline, end - 1, light)
    count_of_stretch(timeline, end - 1, timeline.start_of(end), light)
  }
}

proof fn due_marks_count_nothing(marks: [Mark], start: Int, end: Int, light: Light) {
  require 0 <= start <= end <= marks.size
  require every at in start..end { marks[at].stage is :due }
  decreases end
  claim minutes_before(marks, end, light) == minutes_before(marks, start, light)

  if end > start { due_marks_count_nothing(marks, start, end - 1, light) }
}

// `after` has the same marks from `start` to `end` as `before`, but `shift` places later.
proof fn same_marks_count_alike(
  before: [Mark],
  after: [Mark],
  start: Int,
  end: Int,
  shift: Int,
  light: Light,
) {
  require 0 <= start <= end and 0 <= start + shift
  require every at in start..end {
    minutes_from(after, at + shift, light) == minutes_from(before, at, light)
  }

  decreases end
  claim minutes_before(after, end + shift, light) - minutes_before(after, start + shift, light)
    == minutes_before(before, end, light) - minutes_before(before, start, light)

  if end > start {
    same_marks_count_alike(before, after, start, end - 1, shift, light)
  }
}

// Replacing the marks from `start` to `end` only changes what they count, and the one before them.
proof fn change_is_local(before: [Mark], after: [Mark], start: Int, end: Int, light: Light) {
  spec shift = after.size - before.size
  spec previous = max(start - 1, 0)

  require 0 <= start <= end <= before.size and start <= end + shift
  require every at in 0..start { after[at] == before[at] }
  require every at in end..before.size { after[at + shift] == before[at] }

  claim minutes_before(after, previous, light) == minutes_before(before, previous, light)
  claim minutes_before(after, after.size, light) - minutes_before(after, end + shift, light)
    == minutes_before(before, before.size, light) - minutes_before(before, end, light)

  // The marks before the change stay where they were.
  same_marks_count_alike(before, after, 0, previous, 0, light)

  // Those after it only move.
  same_marks_count_alike(before, after, end, before.size, shift, light)
}

proof fn reach_is_counted(
  before: [Mark],
  after: [Mark],
  start: Int,
  end: Int,
  added: [Mark],
  light: Light,
) {
  spec previous = max(start - 1, 0)

  require 0 <= start <= end <= before.size and after == before[..start] + added + before[end..]
  require every mark in added { mark.stage is :due }

  claim minutes_before(after, previous, light) == minutes_before(before, previous, light)
  claim minutes_before(after, after.size, light) - minutes_before(after, start, light)
    == minutes_before(before, before.size, light) - minutes_before(before, end, light)

  // The marks outside the reach count what they did.
  change_is_local(before, after, start, end, light)

  // The new ones count nothing.
  due_marks_count_nothing(after, start, start + added.size, light)
}

proof fn reach_is_listed(
  before: [Mark],
  after: [Mark],
  start: Int,
  end: Int,
  added: [Mark],
  was: BitSet,
  now: BitSet,
) {
  require 0 <= start <= end <= before.size and after == before[..start] + added + before[end..]
  require is_in_order(before) and every mark in added { mark.stage is :due }
  require lists_due(was, before) and replaces_due(was, now, before[start..end], added)
  claim lists_due(now, after)
}

proof fn reach_skips_no_coarse_time(
  before: Timeline,
  after: [Mark],
  first: Minute,
  last: Minute,
  start: Int,
  end: Int,
  added: [Mark],
) {
  require 0 <= start <= end <= before.marks.size and added.size > 0
  require after == before.marks[..start] + added + before.marks[end..]
  require every at, mark in before.marks {
    (mark.minute < first) == (at < start) and (mark.minute <= last) == (at < end)
  }

  require first <= last < before.day.length
  require every skipped in first..added[0].minute { not before.day.is_coarse(skipped) }
  require every skipped in added[added.size - 1].minute + 1..last + 1 {
    not before.day.is_coarse(skipped)
  }

  require every mark in added { first <= mark.minute <= last }
  require every at in 1..added.size {
    skips_no_coarse_time(before.day, added[at - 1].minute, added[at].minute)
  }

  claim every at in 1..after.size {
    skips_no_coarse_time(before.day, after[at - 1].minute, after[at].minute)
  }
}

proof fn restaging_is_counted(before: [Mark], after: [Mark], at: Int, light: Light) {
  spec previous = max(at - 1, 0)

  require 0 <= at < before.size == after.size and after == before.with_item_at(at, after[at])
  require before[at].stage is not :seen(_)

  claim minutes_before(after, previous, light) == minutes_before(before, previous, light)
  claim minutes_before(after, after.size, light) - minutes_before(before, before.size, light)
    == if after[at].stage == :seen(light) {
      minutes_before(after, at + 1, light) - minutes_before(before, at + 1, light)
    } else {
      0
    }

  // Only this mark and the one before it can count differently.
  change_is_local(before, after, at, at + 1, light)
}

proof fn bisection_counts_nothing(
  before: [Mark],
  after: [Mark],
  at: Int,
  mark: Mark,
  light: Light,
) {
  require 0 < at < before.size and after == before[..at] + [mark] + before[at..]
  require mark.stage is :due and before[at - 1].stage != before[at].stage
  claim minutes_before(after, after.size, light) == minutes_before(before, before.size, light)

  // The minutes between two marks that disagree weren't counted before either.
  change_is_local(before, after, at, at, light)
}

proof fn every_minute_has_one_kind(timeline: Timeline, end: Int) {
  require end >= 0
  decreases end
  claim timeline.count_before(end, :sun)
      + timeline.count_before(end, :shade)
      + range_list(0, end).count(minute => not timeline.is_resolved(minute))
    == end

  if end > 0 { every_minute_has_one_kind(timeline, end - 1) }
}

proof fn nothing_is_left(timeline: Timeline) {
  claim timeline.is_fully_seen()
    == every minute in 0..timeline.day.length { timeline.is_resolved(minute) }

  prove every mark in timeline.marks {
    if timeline.is_resolved(mark.minute) { mark.stage is :seen(_) }
  }
}

proof fn gap_is_within_step(day: Day, earlier: Minute, later: Minute) {
  require skips_no_coarse_time(day, earlier, later)
  claim later - earlier <= day.coarse_step

  // A wider gap would have the next multiple of the step inside it.
  spec next = (earlier / day.coarse_step + 1) * day.coarse_step
  if next < later { is_not_coarse_between(day, earlier, next, later) }
}

proof fn is_not_coarse_between(day: Day, earlier: Minute, minute: Minute, later: Minute) {
  require skips_no_coarse_time(day, earlier, later) and earlier < minute < later
  claim minute % day.coarse_step != 0
}

proof fn counts_are_within_truth(timeline: Timeline, truth: [Light], end: Int) {
  require 0 <= end <= truth.size
  require every minute in 0..truth.size {
    every light: Light {
      if timeline.counts_as(minute, light) { truth[minute] == light }
    }
  }

  decreases end
  claim timeline.count_before(end, :sun) <= truth[..end].count(light => light is :sun)
  claim timeline.count_before(end, :shade) <= truth[..end].count(light => light is :shade)
  claim truth[..end].count(light => light is :sun) + truth[..end].count(light => light is :shade)
    == end

  if end > 0 { counts_are_within_truth(timeline, truth, end - 1) }
}

pub proof fn due_is_needed(timeline: Timeline, at: Int) {
  require 0 <= at < timeline.marks.size and timeline.marks[at].stage is :due
  claim any need: Need {
    timeline.needs(need)
      and need.left_alone_since == timeline.left_alone_since(timeline.marks[at].minute)
  }

  spec minute = timeline.marks[at].minute
  spec is_coarse = timeline.day.is_coarse(minute)
  spec gap = if is_coarse {
    0
  } else {
    timeline.marks[at + 1].minute - timeline.marks[at - 1].minute
  }

  prove timeline.needs_at(at, Need {
    minute,
    is_coarse,
    gap,
    left_alone_since: timeline.left_alone_since(minute),
  })
}
