// One bed, with a timeline for each date.

part of shade

type Bed {
  timelines: Map<DateId, Timeline>,
  is_visible: Bool,
  // The totals that an update last told the caller, on each date.
  ledger: Ledger = Ledger.new(),
  // The season that an update last told the caller. The ledger's sum can't stand in for it, since
  // that changes as soon as a date is removed, and the next update has to see the difference.
  told_season: Totals? = none,
}

fn Bed.new(dates: Map<DateId, Date>, is_visible: Bool) -> Bed {
  claim result.is_visible == is_visible and result.follows(dates) and result.told_season is none
  claim every date: DateId { result.is_new_on(date) }

  var timelines = Map<DateId, Timeline>()
  for id, date in dates {
    invariant every other: DateId {
      timelines.get(other)?.day == if _rest.has(other) { none } else { dates.get(other)?.day }
    }

    invariant every _, timeline in timelines {
      timeline.reach_batches.is_empty() and every mark in timeline.marks {
        mark.stage is :due and timeline.day.is_coarse(mark.minute)
      }
    }

    timelines[id] = Timeline.new(date.day)
  }

  Bed { timelines, is_visible }
}

fn Bed.add_date(edit self, date: DateId, day: Day) {
  proved require @day(date) is none and not @ledger.entries.has(date)
  claim every on: DateId { @reach_batches(on) == (old self).reach_batches(on) }
  claim every on: DateId {
    every mark: Mark {
      if mark.stage is not :due { @has(on, mark) == (old self).has(on, mark) }
    }
  }

  claim identical(self, Bed { ..old self, timelines: @timelines })
  claim @day(date) == day and @is_new_on(date)
  claim every other: DateId { other == date or agree_on(old self, self, other) }

  @timelines[date] = Timeline.new(day)
}

fn Bed.remove_date(edit self, date: DateId) {
  claim drops_date(old self, self, date)

  @timelines.swap_remove(date)
  @ledger.remove(date)
}

// Drops the samples and requests from minute `first` to `last`, where those are within the day.
fn Bed.forget(edit self, date: DateId, first: Int, last: Int, batch: Batch) {
  proved require @day(date) is not none
    and none_is_after(@reach_batches(date), batch)
    and never_reached < batch
  claim identical(self, Bed { ..old self, timelines: @timelines })
  claim @day(date) == (old self).day(date) and none_is_after(@reach_batches(date), batch)
  claim every other: DateId { other == date or agree_on(old self, self, other) }
  claim every mark: Mark {
    if first <= mark.minute <= last {
      mark.stage is :due or not @has(date, mark)
    } else {
      @has(date, mark) == (old self).has(date, mark)
    }
  }

  claim every minute: Minute {
    if first <= minute <= last {
      not @counts_as(date, minute, :sun) and not @counts_as(date, minute, :shade)
    }
  }

  claim every minute: Minute {
    @left_alone_since(date, minute)
      == if first <= minute <= last and @day(date) is some(day) and minute < day.length {
        batch
      } else {
        (old self).left_alone_since(date, minute)
      }
  }

  edit timeline = @timelines[date]
  start = max(first, 0)
  end = min(last, timeline.day.length - 1)
  if start <= end { timeline.forget(start, end, batch) }
}

fn Bed.is_reached_since(self, batch: Batch) -> Bool {
  claim result == @has_reach_since(batch)

  @timelines.any((_, timeline) => timeline.is_reached_since(batch))
}

fn Bed.awaits(self, request: Request) -> Bool {
  claim result == @has(request.date, request.mark())

  @timelines.get(request.date) is some(timeline) and timeline.awaits(request.minute, request.id)
}

// Assigns this minute to a request, if it's due. Returns whether it was.
fn Bed.ask(edit self, date: DateId, minute: Minute, request: RequestId) -> Bool {
  proved require @day(date) is not none
  claim result == (old self).has(date, Mark { minute, stage: :due })
  claim knows_as_much(old self, self) and agree_except(old self, self, date)
  claim if result {
    restages(old self, self, date, minute, was: :due, now: :asked(request))
  } else {
    identical(self, old self)
  }

  @timelines[date].ask(minute, request)
}

// Makes the request's minute due again, if the bed is waiting for it.
fn Bed.withdraw(edit self, request: Request) {
  claim knows_as_much(old self, self) and agree_except(old self, self, request.date)
  claim if (old self).has(request.date, request.mark()) {
    restages(old self, self, request.date, request.minute, was: :asked(request.id), now: :due)
  } else {
    identical(self, old self)
  }

  edit timeline = @timelines.get(request.date) else return
  timeline.withdraw(request.minute, request.id)
}

// Counts a sample, if the bed is waiting for that request. Returns whether it was.
fn Bed.record(edit self, request: Request, light: Light) -> Bool {
  spec sample = Mark { minute: request.minute, stage: :seen(light) }
  claim result == (old self).has(request.date, request.mark())
  claim knows_as_much(old self, self) and agree_except(old self, self, request.date)
  claim every date: DateId {
    every mark: Mark {
      if mark.stage is not :due {
        @has(date, mark)
          == if result and date == request.date and (mark == request.mark() or mark == sample) {
            mark == sample
          } else {
            (old self).has(date, mark)
          }
      }
    }
  }

  edit timeline = @timelines.get(request.date) else return false
  timeline.record(request.minute, request.id, light)
}

// A minute that's due on a date.
data DatedNeed { date: DateId, need: Need }

// All of the shown date's work goes first. Then come the other dates' coarse times, a date at a
// time, and then their widest gap. With `oldest_first`, that only breaks a tie.
fn DatedNeed.outranks(self, rival: DatedNeed?, priority: Priority, shown: DateId) -> Bool {
  claim result == if rival is some(other) { @goes_before(other, priority, shown) } else { true }

  other = rival else return true
  if @date == other.date { return @need.outranks(other.need, priority) }
  if priority is :oldest_first and @need.left_alone_since != other.need.left_alone_since {
    return @need.left_alone_since < other.need.left_alone_since
  }

  if @date == shown or other.date == shown { return @date == shown }
  if @need.is_coarse != other.need.is_coarse { return @need.is_coarse }
  if @need.gap != other.need.gap { return @need.gap > other.need.gap }
  @date < other.date
}

fn Bed.most_urgent_need(self, priority: Priority, shown: DateId) -> DatedNeed? {
  claim (result is not none) == @is_waiting()
  claim if result is some(best) {
    @needs(best) and @has(best.date, Mark { minute: best.need.minute, stage: :due })
  }

  claim every other: DatedNeed {
    if @needs(other) {
      result is some(best) and not other.goes_before(best, priority, shown)
    }
  }

  var best: DatedNeed? = none
  for date, timeline in @timelines {
    // No date that has been looked at has a more urgent need than the best so far.
    invariant every other: DatedNeed {
      if not _rest.has(other.date) and @needs(other) {
        best is some(need) and not other.goes_before(need, priority, shown)
      }
    }

    need = timeline.most_urgent_need(priority) else continue
    dated = DatedNeed { date, need }
    if dated.outranks(best, priority, shown) { best = dated }
  }

  best
}

// Brings the ledger up to date on these dates. Adds the totals that are new or have changed to the
// list, as those of bed `id`.
fn Bed.collect_changed_totals(
  edit self,
  id: BedId,
  dates: Map<DateId, Date>,
  edit changed: List<BedTotals>,
) {
  proved require every date, _ in dates { 0 <= date < days_per_year and @day(date) is not none }
  claim identical(self, Bed { ..old self, ledger: @ledger })
  claim every date: DateId {
    if dates.get(date) is some(found) {
      @is_told_on(date, found.days)
    } else {
      @ledger.entries.get(date) == (old @ledger).entries.get(date)
    }
  }

  // The list gains just the totals that differ from the last ones.
  claim every entry: BedTotals {
    changed.has(entry)
      == ((old changed).has(entry)
        or (entry.bed == id
          and @told_totals(entry.date) == entry.totals
          and (old self).told_totals(entry.date) != entry.totals))
  }

  for date, found in dates {
    totals = @timelines[date].totals()
    if @ledger.put(date, Entry { totals, days: found.days }) {
      changed.push(BedTotals { bed: id, totals, date })
    }
  }
}

// The ledger has a sum too, but that's only as new as the last update. This has to count all that's
// happened since, and it can't bring the ledger up to date, or the next update would miss a change.
fn Bed.season(self, dates: Map<DateId, Date>) -> Totals {
  proved require @follows(dates) and dates.size <= days_per_year
  claim @has_season(dates, result)

  var sunny = 0, shaded = 0, unresolved = 0
  for at in 0..dates.size {
    spec done = dates.entry_list()[..at]

    invariant sunny == done.sum(date => @minutes_in(date.key, :sun) * date.value.days)
    invariant shaded == done.sum(date => @minutes_in(date.key, :shade) * date.value.days)
    invariant unresolved == done.sum(date => @minutes_unresolved(date.key) * date.value.days)
    invariant sunny + shaded + unresolved
      == done.sum(date => date.value.day.length * date.value.days)

    totals = @timelines[dates.key_at(at)].totals()
    days = dates.value_at(at).days
    proof totals_fit_in_day(self, dates.key_at(at), totals, days)
    sunny += totals.sunny * days
    shaded += totals.shaded * days
    unresolved += totals.unresolved * days
  }

  Totals { sunny, shaded, unresolved }
}
