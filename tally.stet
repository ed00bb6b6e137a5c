// A slow drag can leave a mark on every minute. So a timeline keeps a tally of what follows from
// its marks, and no call has to read them all. The functions here are the only ones that change a
// timeline's marks, and each changes the tally to match.

part of timeline

type Tally {
  // The minutes of the marks that are due.
  due: BitSet,
  // How many minutes count as sun, and as shade.
  sunny: Int = 0,
  shaded: Int = 0,
}

spec fn Tally.agrees_with(self, marks: [Mark]) -> Bool {
  lists_due(@due, marks)
    and counts_light(@sunny, marks, :sun)
    and counts_light(@shaded, marks, :shade)
}

// The set has just the minutes of the marks that are due.
spec fn lists_due(due: BitSet, marks: [Mark]) -> Bool {
  opaque
  (every mark in marks {
    if mark.stage is :due { due.has(mark.minute) }
  })
    and every minute: Int {
      if due.has(minute) {
        any mark in marks { mark.minute == minute and mark.stage is :due }
      }
    }
}

spec fn counts_light(minutes: Int, marks: [Mark], light: Light) -> Bool {
  opaque

  claim if result { minutes.abs() <= minutes_per_day * marks.size }

  minutes == minutes_before(marks, marks.size, light)
}

// How many minutes count as this light, before the mark at `end`.
spec fn minutes_before(marks: [Mark], end: Int, light: Light) -> Int {
  claim result.abs() <= minutes_per_day * max(end, 0)

  if end <= 0 {
    0
  } else {
    minutes_before(marks, end - 1, light) + minutes_from(marks, end - 1, light)
  }
}

spec fn minutes_between(marks: [Mark], start: Int, end: Int, light: Light) -> Int {
  minutes_before(marks, end, light) - minutes_before(marks, start, light)
}

// How many minutes count as this light, from one mark up to the next.
spec fn minutes_from(marks: [Mark], at: Int, light: Light) -> Int {
  if not 0 <= at < marks.size or marks[at].stage != :seen(light) { return 0 }
  if at + 1 == marks.size or marks[at + 1].stage != :seen(light) { return 1 }
  marks[at + 1].minute - marks[at].minute
}

// Replaces the marks from `start` to `end` with ones that are all due.
inline fn replace_marks(
  edit marks: List<Mark>,
  edit tally: Tally,
  start: Size,
  end: Size,
  take fresh: List<Mark>,
) {
  proved require start <= end <= marks.size and is_in_order(marks) and tally.agrees_with(marks)
  proved require every mark in fresh { mark.stage is :due }
  claim marks == (old marks)[..start] + old fresh + (old marks)[end..]
  claim tally.agrees_with(marks)

  replace_due(edit tally.due, marks[start..end], fresh)
  tally.count_minutes(marks, start, end, sign: -1)
  marks.replace_range(start, end, fresh)

  // The new marks count for nothing, so only the one before them has to be counted again.
  tally.count_minutes(marks, start, start, sign: 1)
  proof reach_is_counted(old marks, marks, start, end, old fresh, :sun)
  proof reach_is_counted(old marks, marks, start, end, old fresh, :shade)
  proof reach_is_listed(old marks, marks, start, end, old fresh, old tally.due, tally.due)
}

// Gives a mark that was asked for its sample.
inline fn set_seen(edit marks: List<Mark>, edit tally: Tally, at: Size, light: Light) {
  proved require at < marks.size and marks[at].stage is :asked(_) and tally.agrees_with(marks)
  claim marks == (old marks).with_item_at(at, Mark { ..(old marks)[at], stage: :seen(light) })
  claim tally.agrees_with(marks)

  tally.count_minutes(marks, at, at + 1, sign: -1)
  marks[at].stage = :seen(light)
  tally.count_minutes(marks, at, at + 1, sign: 1)
  proof restaging_is_counted(old marks, marks, at, :sun)
  proof restaging_is_counted(old marks, marks, at, :shade)
}

// Makes a mark that has no sample due, or asked for. Neither counts as any light.
inline fn set_unseen(edit marks: List<Mark>, edit tally: Tally, at: Size, stage: Stage) {
  proved require at < marks.size and marks[at].stage is not :seen(_) and stage is not :seen(_)
  proved require is_in_order(marks) and tally.agrees_with(marks)
  claim marks == (old marks).with_item_at(at, Mark { ..(old marks)[at], stage })
  claim tally.agrees_with(marks)

  marks[at].stage = stage
  if stage is :due { tally.due.add(marks[at].minute) } else { tally.due.remove(marks[at].minute) }
  proof restaging_is_counted(old marks, marks, at, :sun)
  proof restaging_is_counted(old marks, marks, at, :shade)
}

// Inserts a mark between two that disagree, so the minutes there weren't counted before either.
fn insert_due(edit marks: List<Mark>, edit tally: Tally, at: Size, mark: Mark) {
  proved require 0 < at < marks.size and marks[at - 1].stage != marks[at].stage
  proved require mark.stage is :due and tally.agrees_with(marks)
  claim marks == (old marks)[..at] + [mark] + (old marks)[at..]
  claim tally.agrees_with(marks)

  marks.insert(at, mark)
  tally.due.add(mark.minute)
  proof bisection_counts_nothing(old marks, marks, at, mark, :sun)
  proof bisection_counts_nothing(old marks, marks, at, mark, :shade)
}

// Takes out the minutes that depend on the marks from `start` to `end`, before those change. With a
// `sign` of 1, it puts them back afterward.
inline fn Tally.count_minutes(edit self, marks: [Mark], start: Size, end: Size, sign: Int) {
  // The mark before is included, since the gap after it only counts if both ends agree.
  spec from = max(start - 1, 0)

  proved require start <= end <= marks.size and (sign == 1 or sign == -1)
  proved require @sunny.abs() < 1 << 62 and @shaded.abs() < 1 << 62  // So nothing overflows.
  claim identical(@due, old @due)
  claim @sunny == old @sunny + sign * minutes_between(marks, from, end, :sun)
  claim @shaded == old @shaded + sign * minutes_between(marks, from, end, :shade)

  for at in max(start - 1, 0)..end {
    :seen(light) = marks[at].stage else continue
    next_agrees = at + 1 < marks.size and marks[at + 1].stage == :seen(light)
    minutes = if next_agrees { marks[at + 1].minute - marks[at].minute } else { 1 }
    match light {
      :sun => @sunny += sign * minutes
      :shade => @shaded += sign * minutes
    }
  }
}

// Takes the dropped marks' minutes out of the set, and puts the added ones' in.
fn replace_due(edit due: BitSet, dropped: [Mark], added: [Mark]) {
  claim replaces_due(old due, due, dropped, added)

  for at, mark in dropped {
    invariant replaces_due(old due, due, dropped[..at], [])

    due.remove(mark.minute)
  }

  for at, mark in added {
    invariant replaces_due(old due, due, dropped, added[..at])

    due.add(mark.minute)
  }
}

spec fn replaces_due(before: BitSet, after: BitSet, dropped: [Mark], added: [Mark]) -> Bool {
  every minute: Int {
    after.has(minute)
      == (added.any(mark => mark.minute == minute)
        or (before.has(minute) and not dropped.any(mark => mark.minute == minute)))
  }
}
