// One bed's day: the minutes that have been sampled or have to be, and the totals that follow.

part tally, proofs/timeline

import bitset { BitSet }

pub const minutes_per_day = 24 * 60

// Minutes from sunrise to sunset. It's 0 in a polar night.
pub type DayLength = Int where 0 <= it <= minutes_per_day

// A time of day, in whole minutes after sunrise.
pub type Minute = Int where 0 <= it < minutes_per_day

pub type Positive = Int where it >= 1
pub type RequestId = Int

// The reports between two updates are one batch. Batches are numbered from 1.
pub type Batch = Int

// The batch of a minute that no reach has covered, which is before every real one.
pub const never_reached = 0

// How a bed is lit at one time of day.
pub type Light = sun | shade

// How a bed spends the day, in minutes.
pub data Totals { sunny: Int, shaded: Int, unresolved: Int }

pub data Day { length: DayLength, coarse_step: Positive }

// The day's last minute is always a coarse time, so that every other minute lies between two.
pub fn Day.is_coarse(self, minute: Minute) -> Bool {
  minute % @coarse_step == 0 or minute == @length - 1
}

pub type Stage = due | asked(RequestId) | seen(Light)

// A minute that has a sample, or needs one.
pub data Mark { minute: Minute, stage: Stage }

// The marks are in order of time. The minutes between two marks are resolved only if both were seen
// in the same light.
pub type Timeline {
  pub readonly day: Day,
  pub readonly marks: List<Mark>,
  // For each minute, the batch of the last reach that covered it. It's empty until there's been a
  // reach. A mark can't hold this, since a minute may only get its mark long after the reach.
  pub readonly reach_batches: List<Batch> = [],
  // The newest of those, so that a drag can be noticed without reading them all.
  newest_batch: Batch = never_reached,
  tally: Tally,
}
  claim every batch in @reach_batches { batch <= @newest_batch }
  claim @reach_batches.is_empty() or @reach_batches.has(@newest_batch)
  claim @tally.agrees_with(@marks)
  claim is_in_order(@marks)
  claim every mark in @marks { mark.minute < @day.length }
  claim if @day.length > 0 {
    @marks.size > 0 and @marks[0].minute == 0 and @marks[@marks.size - 1].minute == @day.length - 1
  }
  // A change of light is either known to the minute, or has a sample on the way.
  claim every at in 1..@marks.size { not hides_change(@marks[at - 1], @marks[at]) }
  claim every at in 1..@marks.size {
    skips_no_coarse_time(@day, @marks[at - 1].minute, @marks[at].minute)
  }
  claim every method except [forget] { keeps_resolved(old self, self) }
  // However many reaches there are, they take the same room.
  claim @reach_batches.is_empty() or @reach_batches.size == @day.length
  claim every method except [forget] { @reach_batches == old @reach_batches }

spec fn is_in_order(marks: [Mark]) -> Bool {
  every later in 0..marks.size {
    every earlier in 0..later { marks[earlier].minute < marks[later].minute }
  }
}

spec fn hides_change(earlier: Mark, later: Mark) -> Bool {
  earlier.stage is :seen(_)
    and later.stage is :seen(_)
    and earlier.stage != later.stage
    and later.minute > earlier.minute + 1
}

spec fn skips_no_coarse_time(day: Day, earlier: Minute, later: Minute) -> Bool {
  opaque
  every minute in earlier + 1..later { not day.is_coarse(minute) }
}

pub spec fn Timeline.has(self, mark: Mark) -> Bool { @marks.has(mark) }

spec fn Timeline.has_nothing_between(self, one: Minute, other: Minute) -> Bool {
  every mark in @marks { not min(one, other) < mark.minute < max(one, other) }
}

// A minute counts as sun or shade if it was seen so, or if the marks on both sides of it were.
pub spec fn Timeline.counts_as(self, minute: Int, light: Light) -> Bool {
  any at in 0..@marks.size { @covers(at, minute, light) }
}

spec fn Timeline.covers(self, at: Int, minute: Int, light: Light) -> Bool {
  0 <= at < @marks.size
    and @marks[at].stage == :seen(light)
    and (minute == @marks[at].minute
      or (at + 1 < @marks.size
        and @marks[at + 1].stage == :seen(light)
        and @marks[at].minute < minute < @marks[at + 1].minute))
}

pub spec fn Timeline.is_resolved(self, minute: Int) -> Bool {
  @counts_as(minute, :sun) or @counts_as(minute, :shade)
}

pub spec fn Timeline.is_fully_seen(self) -> Bool {
  every mark in @marks { mark.stage is :seen(_) }
}

// Every minute that was resolved still is, and in the same light.
pub spec fn keeps_resolved(before: Timeline, after: Timeline) -> Bool {
  every minute: Minute {
    every light: Light {
      if before.counts_as(minute, light) { after.counts_as(minute, light) }
    }
  }
}

// Each of the totals is the number of minutes of its kind.
pub spec fn Timeline.has_totals(self, totals: Totals) -> Bool {
  totals.sunny == @count_before(@day.length, :sun)
    and totals.shaded == @count_before(@day.length, :shade)
    and totals.unresolved == @count_unresolved()
}

pub spec fn Timeline.count_unresolved(self) -> Int {
  range_list(0, @day.length).count(minute => not @is_resolved(minute))
}

pub spec fn Timeline.count_before(self, end: Int, light: Light) -> Int {
  range_list(0, end).count(minute => @counts_as(minute, light))
}

// The only difference between the two timelines is that `changed` has replaced its minute's mark.
pub spec fn is_restaged(before: Timeline, after: Timeline, changed: Mark) -> Bool {
  every mark: Mark {
    after.has(mark)
      == if mark.minute == changed.minute { mark == changed } else { before.has(mark) }
  }
}

pub fn Timeline.new(day: Day) -> Timeline {
  claim result.day == day and result.reach_batches.is_empty()
  claim every mark in result.marks { mark.stage is :due and day.is_coarse(mark.minute) }

  var marks = List<Mark>(), due = BitSet.new()
  for minute in 0..day.length {
    invariant if marks.size > 0 {
      every skipped in marks[marks.size - 1].minute + 1..minute { not day.is_coarse(skipped) }
    }

    if not day.is_coarse(minute) { continue }
    marks.push(Mark { minute, stage: :due })
    due.add(minute)
  }

  proof due_marks_count_nothing(marks, 0, marks.size, :sun)
  proof due_marks_count_nothing(marks, 0, marks.size, :shade)
  Timeline { day, marks, tally: Tally { due } }
}

// Returns the batch of the last reach that covered this minute.
pub fn Timeline.left_alone_since(self, minute: Minute) -> Batch {
  @reach_batches.get(minute) else never_reached
}

pub fn Timeline.is_reached_since(self, since: Batch) -> Bool {
  claim result == any batch in @reach_batches { batch >= since }

  not @reach_batches.is_empty() and @newest_batch >= since
}

// Drops the samples and requests from `first` to `last`, and makes the coarse times there due
// again. The middle is due too. Otherwise a new shadow that falls between two sunny samples would
// never be looked for, and its minutes would still count as sunny.
pub fn Timeline.forget(edit self, first: Minute, last: Minute, batch: Batch) {
  proved require first <= last < @day.length
  proved require never_reached <= batch and every earlier in @reach_batches { earlier <= batch }
  claim @day == old @day
  claim every mark in @marks {
    if first <= mark.minute <= last { mark.stage is :due }
  }

  claim any mark in @marks { first <= mark.minute <= last }
  claim @has(Mark { minute: (first + last) / 2, stage: :due })
  claim every mark in @marks {
    if first <= mark.minute <= last {
      @day.is_coarse(mark.minute) or mark.minute == (first + last) / 2
    }
  }

  claim every minute in first..last + 1 { not @is_resolved(minute) }
  claim every mark: Mark {
    if not first <= mark.minute <= last { @has(mark) == (old self).has(mark) }
  }

  claim every minute: Minute {
    @left_alone_since(minute)
      == if first <= minute <= last { batch } else { (old self).left_alone_since(minute) }
  }

  middle = (first + last) / 2
  start = @position(first)
  end = @position(last + 1)
  var fresh = List<Mark>()
  for minute in first..last + 1 {
    spec from = if fresh.last() is some(mark) { mark.minute + 1 } else { first }

    invariant is_in_order(fresh)
    invariant if minute > middle { fresh.has(Mark { minute: middle, stage: :due }) }
    invariant every skipped in from..minute { not @day.is_coarse(skipped) }

    if @day.is_coarse(minute) or minute == middle { fresh.push(Mark { minute, stage: :due }) }
  }

  spec added = fresh
  replace_marks(edit @marks, edit @tally, start, end, fresh)
  proof reach_skips_no_coarse_time(old self, @marks, first, last, start, end, added)

  @reach_batches.grow_to(@day.length, never_reached)
  @reach_batches[first..last + 1].fill(batch)
  @newest_batch = batch
  prove @reach_batches[first] == batch
}

// Returns where the mark for this minute is, or would go.
fn Timeline.position(self, minute: Int) -> Size {
  claim result <= @marks.size
  claim every at, mark in @marks { (mark.minute < minute) == (at < result) }

  @marks.partition_point(mark => mark.minute < minute)
}

fn Timeline.find(self, mark: Mark) -> Size? {
  claim (result is not none) == @has(mark)
  claim if result is some(at) { at < @marks.size and @marks[at] == mark }

  at = @position(mark.minute)
  if at < @marks.size and @marks[at] == mark { at } else { none }
}

// A minute that's due. `gap` is the distance between the marks on either side of it, and is 0 for a
// coarse time.
pub data Need { minute: Minute, is_coarse: Bool, gap: Int, left_alone_since: Batch }

// The oldest need is the one whose minute has been left alone longest.
pub type Priority = coarse_first | oldest_first

// The mark at this position is due, and `need` describes it truly.
pub spec fn Timeline.needs_at(self, at: Int, need: Need) -> Bool {
  0 <= at < @marks.size
    and @marks[at] == Mark { minute: need.minute, stage: :due }
    and need.left_alone_since == @left_alone_since(need.minute)
    and need.is_coarse == @day.is_coarse(need.minute)
    and if need.is_coarse {
      need.gap == 0
    } else {
      0 < at < @marks.size - 1 and need.gap == @marks[at + 1].minute - @marks[at - 1].minute
    }
}

pub spec fn Timeline.needs(self, need: Need) -> Bool {
  any at in 0..@marks.size { @needs_at(at, need) }
}

pub spec fn Need.goes_before(self, other: Need, priority: Priority) -> Bool {
  match priority {
    :coarse_first => @is_coarser_than(other)
    :oldest_first => @left_alone_since < other.left_alone_since
      or (@left_alone_since == other.left_alone_since and @is_coarser_than(other))
  }
}

spec fn Need.is_coarser_than(self, other: Need) -> Bool {
  (@is_coarse and not other.is_coarse)
    or (@is_coarse == other.is_coarse and @gap > other.gap)
    or (@is_coarse == other.is_coarse and @gap == other.gap and @minute < other.minute)
}

// Coarse times go first, from morning to evening. After them the widest gap goes first, since its
// sample resolves the most minutes. With `oldest_first`, that only breaks a tie.
pub fn Need.outranks(self, rival: Need?, priority: Priority) -> Bool {
  claim result == if rival is some(other) { @goes_before(other, priority) } else { true }

  other = rival else return true
  if priority is :oldest_first and @left_alone_since != other.left_alone_since {
    return @left_alone_since < other.left_alone_since
  }

  if @is_coarse != other.is_coarse { return @is_coarse }
  if @gap != other.gap { return @gap > other.gap }
  @minute < other.minute
}

pub fn Timeline.most_urgent_need(self, priority: Priority) -> Need? {
  claim (result is none) == every mark in @marks { mark.stage is not :due }
  claim if result is some(need) { @has(Mark { minute: need.minute, stage: :due }) }
  claim if result is some(need) { @needs(need) }
  claim every other: Need {
    if @needs(other) {
      result is some(need) and not other.goes_before(need, priority)
    }
  }

  var best: Need? = none, start: Size = 0
  while @next_due(start) is some(at) {
    decreases @marks.size - start

    // No earlier mark has a more urgent need than the best so far, which is one of theirs.
    invariant every earlier in 0..start {
      every other: Need {
        if @needs_at(earlier, other) {
          best is some(need) and not other.goes_before(need, priority)
        }
      }
    }

    invariant if best is some(need) {
      any earlier in 0..start { @needs_at(earlier, need) }
    }

    invariant if best is some(need) and need.is_coarse {
      priority is :oldest_first and not @reach_batches.is_empty()
    }

    start = at + 1
    mark = @marks[at]

    // Later in the day, only an older need can outrank a coarse time.
    left_alone_since = @left_alone_since(mark.minute)
    if best is some(rival) and rival.is_coarse and rival.left_alone_since <= left_alone_since {
      continue
    }

    is_coarse = @day.is_coarse(mark.minute)
    gap = if is_coarse { 0 } else { @marks[at + 1].minute - @marks[at - 1].minute }
    need = Need { minute: mark.minute, is_coarse, gap, left_alone_since }

    // If age doesn't count, or no reach has made one minute newer than another, then nothing
    // outranks the first coarse time that's due. So the rest of the day needn't be read.
    if is_coarse and (priority is :coarse_first or @reach_batches.is_empty()) { return need }
    if need.outranks(best, priority) { best = need }
  }

  best
}

// Returns the position of the first mark from `start` on that's due.
inline fn Timeline.next_due(self, start: Size) -> Size? {
  claim if result is some(at) { start <= at < @marks.size and @marks[at].stage is :due }
  claim every at in start..(result else @marks.size) { @marks[at].stage is not :due }

  // It's often close, and then a few steps cost less than a search.
  far = start + 16
  for at in start..min(far, @marks.size) {
    if @marks[at].stage is :due { return at }
  }

  mark = try @marks.get(far)
  prove every later in @marks {
    if later.stage is :due { @tally.due.has(later.minute) }
  }

  minute = try @tally.due.first_from(mark.minute)
  @position(minute)
}

pub fn Timeline.awaits(self, minute: Minute, request: RequestId) -> Bool {
  claim result == @has(Mark { minute, stage: :asked(request) })

  @find(Mark { minute, stage: :asked(request) }) is not none
}

// Assigns this minute to a request, if it's due. Returns whether it was.
pub fn Timeline.ask(edit self, minute: Minute, request: RequestId) -> Bool {
  claim @day == old @day
  claim result == (old self).has(Mark { minute, stage: :due })
  claim if not result { identical(self, old self) }
  claim if result {
    is_restaged(old self, self, Mark { minute, stage: :asked(request) })
  }

  at = @find(Mark { minute, stage: :due }) else return false
  set_unseen(edit @marks, edit @tally, at, :asked(request))
  true
}

// Makes this minute due again, if it's waiting for that request.
pub fn Timeline.withdraw(edit self, minute: Minute, request: RequestId) {
  claim @day == old @day
  claim if (old self).has(Mark { minute, stage: :asked(request) }) {
    is_restaged(old self, self, Mark { minute, stage: :due })
  } else {
    identical(self, old self)
  }

  at = @find(Mark { minute, stage: :asked(request) }) else return
  set_unseen(edit @marks, edit @tally, at, :due)
}

// Counts a sample, if this minute is waiting for that request. Returns whether it was.
pub fn Timeline.record(edit self, minute: Minute, request: RequestId, light: Light) -> Bool {
  claim @day == old @day
  claim result == (old self).has(Mark { minute, stage: :asked(request) })
  claim if not result { identical(self, old self) }
  claim if result {
    every mark: Mark {
      if mark.minute == minute {
        @has(mark) == (mark.stage == :seen(light))
      } else if mark.stage is not :due {
        @has(mark) == (old self).has(mark)
      }
    }
  }

  // **Only a change of light is refined,** and by halves. Whatever was due still is.
  claim every mark: Mark {
    if mark.stage is :due and (old self).has(mark) { @has(mark) }
  }

  claim every mark: Mark {
    if mark.stage is :due and @has(mark) and not (old self).has(mark) {
      any other in old @marks {
        other.stage is :seen(other_light)
          and other_light != light
          and mark.minute == (other.minute + minute) / 2
          and (old self).has_nothing_between(other.minute, minute)
      }
    }
  }

  at = @find(Mark { minute, stage: :asked(request) }) else return false
  set_seen(edit @marks, edit @tally, at, light)

  // The later side goes first, since an insertion moves the marks after it.
  if at + 1 < @marks.size and bisection(@marks[at], @marks[at + 1]) is some(mark) {
    insert_due(edit @marks, edit @tally, at + 1, mark)
  }

  if at > 0 and bisection(@marks[at - 1], @marks[at]) is some(mark) {
    insert_due(edit @marks, edit @tally, at, mark)
  }

  prove every index in 1..@marks.size {
    skips_no_coarse_time(@day, @marks[index - 1].minute, @marks[index].minute)
  }

  true
}

// Returns the minute to sample next, if the light changes at an unknown time between two marks.
fn bisection(earlier: Mark, later: Mark) -> Mark? {
  :seen(before) = earlier.stage else return none
  :seen(after) = later.stage else return none
  if before == after or later.minute - earlier.minute < 2 { return none }
  Mark { minute: (earlier.minute + later.minute) / 2, stage: :due }
}

pub fn Timeline.totals(self) -> Totals {
  claim @has_totals(result)
  claim result.sunny + result.shaded + result.unresolved == @day.length
  claim (result.unresolved == 0) == @is_fully_seen()

  proof every_minute_has_one_kind(self, @day.length)
  proof nothing_is_left(self)
  proof marks_count_minutes(self, @marks.size, :sun)
  proof marks_count_minutes(self, @marks.size, :shade)
  Tally { sunny, shaded, .. } = @tally
  Totals { sunny, shaded, unresolved: @day.length - sunny - shaded }
}

// Any spell that begins and ends within the day lasts at least `length` minutes.
spec fn has_no_spell_under(truth: [Light], length: Int) -> Bool {
  every after in 0..truth.size {
    every during in 0..after {
      every before in 0..during {
        if truth[before] != truth[during] and truth[during] != truth[after] {
          after - before > length
        }
      }
    }
  }
}

// **The totals are the garden's own,** if the samples were right and no spell is shorter than the
// coarse step. `truth` is the light that the bed really gets in each minute.
pub proof fn totals_are_true(timeline: Timeline, truth: [Light], totals: Totals) {
  require truth.size == timeline.day.length
  require has_no_spell_under(truth, timeline.day.coarse_step)
  require every mark in timeline.marks {
    if mark.stage is :seen(light) { light == truth[mark.minute] }
  }

  require timeline.has_totals(totals)
  claim totals.sunny <= truth.count(light => light is :sun) <= totals.sunny + totals.unresolved
  claim totals.shaded <= truth.count(light => light is :shade) <= totals.shaded + totals.unresolved

  prove every at in 1..timeline.marks.size {
    timeline.marks[at].minute - timeline.marks[at - 1].minute <= timeline.day.coarse_step
  } by {
    gap_is_within_step(timeline.day, timeline.marks[at - 1].minute, timeline.marks[at].minute)
  }

  counts_are_within_truth(timeline, truth, truth.size)
  every_minute_has_one_kind(timeline, truth.size)
}
