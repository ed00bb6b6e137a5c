// The terms that the claims in shade.stet use.

part of shade

spec fn Bed.day(self, date: DateId) -> Day? {
  opaque
  @timelines.get(date)?.day
}

// The bed has a timeline for each date's day, and keeps nothing for any other date.
spec fn Bed.follows(self, dates: Map<DateId, Date>) -> Bool {
  every date: DateId {
    @day(date) == dates.get(date)?.day and (dates.has(date) or not @reported.entries.has(date))
  }
}

// Only the coarse times are due. Nothing has been asked, seen, reached or reported.
spec fn Bed.is_new_on(self, date: DateId) -> Bool {
  not @reported.entries.has(date) and @last_reaches(date).is_empty() and every mark: Mark {
    if @has(date, mark) {
      mark.stage is :due and @day(date) is some(day) and day.is_coarse(mark.minute)
    }
  }
}

spec fn Director.timeline(self, id: BedId, date: DateId) -> Timeline? {
  if @beds.get(id) is some(bed) { bed.timelines.get(date) } else { none }
}

spec fn Bed.has(self, date: DateId, mark: Mark) -> Bool {
  opaque
  @timelines.get(date) is some(timeline) and timeline.has(mark)
}

spec fn Bed.counts_as(self, date: DateId, minute: Minute, light: Light) -> Bool {
  opaque
  @timelines.get(date) is some(timeline) and timeline.counts_as(minute, light)
}

spec fn Bed.last_reaches(self, date: DateId) -> [Batch] {
  opaque
  if @timelines.get(date) is some(timeline) { timeline.last_reaches } else { [] }
}

spec fn Bed.last_reach(self, date: DateId, minute: Minute) -> Batch {
  @last_reaches(date).get(minute) else never_reached
}

spec fn agree_on(one: Bed, other: Bed, date: DateId) -> Bool {
  identical(one.timelines.get(date), other.timelines.get(date))
}

spec fn agree_except(one: Bed, other: Bed, date: DateId) -> Bool {
  every on: DateId { on == date or agree_on(one, other, on) }
}

// Nothing is left of that date, and all else is as it was.
spec fn drops_date(before: Bed, after: Bed, date: DateId) -> Bool {
  identical(after, Bed { ..before, timelines: after.timelines, reported: after.reported })
    and agree_except(before, after, date)
    and every on: DateId {
      if on == date {
        not after.timelines.has(on)
          and after.day(on) is none
          and after.last_reaches(on).is_empty()
          and not after.reported.entries.has(on)
          and every mark: Mark { not after.has(on, mark) }
      } else {
        after.day(on) == before.day(on)
          and after.last_reaches(on) == before.last_reaches(on)
          and after.reported.entries.get(on) == before.reported.entries.get(on)
          and every mark: Mark { after.has(on, mark) == before.has(on, mark) }
      }
    }
}

// One mark has gone from one stage to another, and the rest are as they were.
spec fn restages(
  before: Bed,
  after: Bed,
  on: DateId,
  minute: Minute,
  was: Stage,
  now: Stage,
) -> Bool {
  every date: DateId {
    every mark: Mark {
      after.has(date, mark)
        == if date == on and mark.minute == minute and (mark.stage == was or mark.stage == now) {
          mark.stage == now
        } else {
          before.has(date, mark)
        }
    }
  }
}

// Only the marks have changed, and each minute that was resolved still is, in the same light.
spec fn knows_as_much(before: Bed, after: Bed) -> Bool {
  identical(after, Bed { ..before, timelines: after.timelines })
    and (every date: DateId { after.day(date) == before.day(date) })
    and (every date: DateId { after.last_reaches(date) == before.last_reaches(date) })
    and every date: DateId {
      every minute: Minute {
        every light: Light {
          if before.counts_as(date, minute, light) { after.counts_as(date, minute, light) }
        }
      }
    }
}

spec fn Director.has(self, id: BedId, date: DateId, mark: Mark) -> Bool {
  opaque
  @beds.get(id) is some(bed) and bed.has(date, mark)
}

spec fn is_gained(before: Director, after: Director, id: BedId, date: DateId, mark: Mark) -> Bool {
  after.has(id, date, mark) and not before.has(id, date, mark)
}

spec fn Director.has_sample(self, id: BedId, date: DateId, minute: Minute) -> Bool {
  @has(id, date, Mark { minute, stage: :seen(:sun) })
    or @has(id, date, Mark { minute, stage: :seen(:shade) })
}

spec fn Director.counts_as(self, id: BedId, date: DateId, minute: Minute, light: Light) -> Bool {
  @beds.get(id) is some(bed) and bed.counts_as(date, minute, light)
}

spec fn Director.is_resolved(self, id: BedId, date: DateId, minute: Minute) -> Bool {
  @counts_as(id, date, minute, :sun) or @counts_as(id, date, minute, :shade)
}

spec fn Bed.is_fully_seen(self) -> Bool {
  every _, timeline in @timelines { timeline.is_fully_seen() }
}

// Each of the totals is the number of minutes of its kind, and they add up to the day's length.
spec fn Bed.has_totals(self, date: DateId, totals: Totals) -> Bool {
  opaque
  @timelines.get(date) is some(timeline)
    and timeline.has_totals(totals)
    and totals.sunny + totals.shaded + totals.unresolved == timeline.day.length
}

spec fn Bed.is_reported_on(self, date: DateId, days: DayCount) -> Bool {
  @reported.entries.get(date) is some(entry)
    and entry.days == days
    and @has_totals(date, entry.totals)
}

spec fn Bed.last_reported(self, date: DateId) -> Totals? { @reported.entries.get(date)?.totals }

spec fn Director.has_totals(self, id: BedId, date: DateId, totals: Totals) -> Bool {
  @beds.get(id) is some(bed) and bed.has_totals(date, totals)
}

spec fn Director.last_reported(self, id: BedId, date: DateId) -> Totals? {
  if @beds.get(id) is some(bed) { bed.last_reported(date) } else { none }
}

// Nothing has changed but what the caller was last told.
spec fn only_reports(before: Director, after: Director) -> Bool {
  identical(after, Director { ..before, beds: after.beds, memo: after.memo }) and every id: BedId {
    after.beds.get(id)?.is_visible == before.beds.get(id)?.is_visible
      and identical(after.beds.get(id)?.timelines, before.beds.get(id)?.timelines)
  }
}

spec fn keeps_last_reported(before: Director, after: Director) -> Bool {
  every id: BedId {
    every date: DateId {
      after.last_reported(id, date) == before.last_reported(id, date)
    }
  }
}

// The bed's true totals on that date are among those sent, or else are the last ones that were.
spec fn has_told(
  before: Director,
  after: Director,
  sent: [BedTotals],
  id: BedId,
  date: DateId,
) -> Bool {
  after.last_reported(id, date) is some(totals)
    and after.has_totals(id, date, totals)
    and (before.last_reported(id, date) == totals or sent.has(BedTotals { bed: id, totals, date }))
}

spec fn has_told_totals(before: Director, after: Director, sent: [BedTotals]) -> Bool {
  every id: BedId {
    every date: DateId {
      if after.beds.has(id) and after.dates.has(date) { has_told(before, after, sent, id, date) }
    }
  }
}

// Each of the season's totals is every date's minutes of that kind, times its days.
spec fn Bed.has_season(self, dates: Map<DateId, Date>, season: Totals) -> Bool {
  opaque
  all = dates.entry_list()
  season.sunny == all.sum(date => @minutes_in(date.key, :sun) * date.value.days)
    and season.shaded == all.sum(date => @minutes_in(date.key, :shade) * date.value.days)
    and season.unresolved == all.sum(date => @minutes_unresolved(date.key) * date.value.days)
    and season.sunny + season.shaded + season.unresolved
      == all.sum(date => date.value.day.length * date.value.days)
}

spec fn Bed.minutes_in(self, date: DateId, light: Light) -> Int {
  timeline = @timelines.get(date) else return 0
  timeline.count_before(timeline.day.length, light)
}

spec fn Bed.minutes_unresolved(self, date: DateId) -> Int {
  timeline = @timelines.get(date) else return 0
  timeline.count_unresolved()
}

spec fn Director.has_season(self, id: BedId, season: Totals) -> Bool {
  @beds.get(id) is some(bed) and bed.has_season(@dates, season)
}

spec fn Director.last_season(self, id: BedId) -> Totals? {
  if @beds.get(id) is some(bed) { bed.reported_season } else { none }
}

spec fn keeps_last_seasons(before: Director, after: Director) -> Bool {
  opaque
  every id: BedId { after.last_season(id) == before.last_season(id) }
}

// The bed's true season is among those sent, or else is the last one that was.
spec fn has_told_season(before: Director, after: Director, sent: [BedSeason], id: BedId) -> Bool {
  after.last_season(id) is some(totals)
    and after.has_season(id, totals)
    and (before.last_season(id) == totals or sent.has(BedSeason { bed: id, totals }))
}

spec fn changes_only(before: Director, after: Director, bed: BedId) -> Bool {
  every other: BedId {
    other == bed or after.beds.get(other) == before.beds.get(other)
  }
}

spec fn changes_only_date(before: Director, after: Director, date: DateId) -> Bool {
  every other: DateId {
    other == date
      or (after.dates.get(other) == before.dates.get(other) and every id: BedId {
        after.timeline(id, other) == before.timeline(id, other)
          and after.last_reported(id, other) == before.last_reported(id, other)
      })
  }
}

// Nothing that the reach touches on that date is counted or awaited, and all else is kept. Just the
// minutes that it touches have it as their last reach.
spec fn applies_reach(before: Director, after: Director, on: DateId, reach: Reach) -> Bool {
  every id: BedId {
    every date: DateId {
      (every mark: Mark {
        if date == on and reach.touches(id, mark.minute) {
          mark.stage is :due or not after.has(id, date, mark)
        } else {
          after.has(id, date, mark) == before.has(id, date, mark)
        }
      })
        and every minute in 0..before.day_length(date) {
          if date == on and reach.touches(id, minute) {
            not after.is_resolved(id, date, minute)
              and after.last_reach(id, date, minute) == before.batch
          } else {
            after.last_reach(id, date, minute) == before.last_reach(id, date, minute)
          }
        }
    }
  }
}

spec fn Director.day_length(self, date: DateId) -> DayLength { @dates.get(date)?.day.length else 0 }

// Whatever has newly been asked for has a request id that was never used before.
spec fn asks_only_anew(before: Director, after: Director) -> Bool {
  before.next_request <= after.next_request and every id: BedId {
    every date: DateId {
      every mark: Mark {
        if mark.stage is :asked(request) and after.has(id, date, mark) {
          before.has(id, date, mark) or request >= before.next_request
        }
      }
    }
  }
}

spec fn gains_no_sample(before: Director, after: Director) -> Bool {
  every id: BedId {
    every date: DateId {
      every mark: Mark {
        if mark.stage is :seen(_) and after.has(id, date, mark) { before.has(id, date, mark) }
      }
    }
  }
}

// Every minute that was resolved still is, and in the same light.
spec fn keeps_resolved(before: Director, after: Director) -> Bool {
  every id: BedId {
    every date: DateId {
      every minute: Minute {
        every light: Light {
          if before.counts_as(id, date, minute, light) { after.counts_as(id, date, minute, light) }
        }
      }
    }
  }
}

spec fn Director.last_reach(self, id: BedId, date: DateId, minute: Minute) -> Batch {
  if @beds.get(id) is some(bed) { bed.last_reach(date, minute) } else { never_reached }
}

spec fn Director.last_reaches(self, id: BedId, date: DateId) -> [Batch] {
  if @beds.get(id) is some(bed) { bed.last_reaches(date) } else { [] }
}

spec fn keeps_last_reaches(before: Director, after: Director) -> Bool {
  every id: BedId {
    every date: DateId {
      after.last_reaches(id, date) == before.last_reaches(id, date)
    }
  }
}

spec fn none_is_after(batches: [Batch], latest: Batch) -> Bool {
  opaque
  every batch in batches { batch <= latest }
}

// Requests may have been made or withdrawn, but all that's known of each bed is as it was.
spec fn only_reschedules(before: Director, after: Director) -> Bool {
  keeps_resolved(before, after)
    and keeps_last_reaches(before, after)
    and asks_only_anew(before, after)
    and gains_no_sample(before, after)
    and gains_no_sample(after, before)
    and keeps_last_reported(before, after)
    and every id: BedId {
      after.beds.get(id)?.is_visible == before.beds.get(id)?.is_visible
    }
}

// A bed is waiting if it needs a sample, on any date, that no request has been made for.
spec fn Bed.is_waiting(self) -> Bool {
  any date: DateId {
    any mark: Mark { mark.stage is :due and @has(date, mark) }
  }
}

spec fn Director.has_waiting_bed(self, is_visible: Bool) -> Bool {
  opaque
  any _, bed in @beds { bed.is_visible == is_visible and bed.is_waiting() }
}

// What a bed has for as long as it's waiting for this request.
spec fn Request.mark(self) -> Mark { Mark { minute: @minute, stage: :asked(@id) } }

spec fn Director.is_awaited(self, request: Request) -> Bool {
  opaque
  any id in request.beds { @has(id, request.date, request.mark()) }
}

spec fn Director.is_for_visible_bed(self, request: Request) -> Bool {
  opaque
  any id in request.beds {
    @beds.get(id)?.is_visible == true and @has(id, request.date, request.mark())
  }
}

spec fn Director.is_due_for(self, date: DateId, minute: Minute, is_visible: Bool) -> Bool {
  any id, bed in @beds {
    bed.is_visible == is_visible and @has(id, date, Mark { minute, stage: :due })
  }
}

// A visible bed is waiting for a minute that has been left alone since this batch, or longer.
spec fn Director.has_backlog(self, since: Batch) -> Bool {
  opaque
  any _, bed in @beds {
    bed.is_visible and any date: DateId {
      any mark: Mark {
        mark.stage is :due and bed.has(date, mark) and bed.last_reach(date, mark.minute) <= since
      }
    }
  }
}

// The request is for a visible bed on which its minute has been left alone for that long.
spec fn Director.is_for_backlog(self, request: Request, since: Batch) -> Bool {
  opaque
  any id in request.beds {
    @beds.get(id)?.is_visible == true and @last_reach(id, request.date, request.minute) <= since
  }
}

spec fn gains_no_backlog(before: Director, after: Director) -> Bool {
  every since: Batch {
    if after.has_backlog(since) { before.has_backlog(since) }
  }
}

// Whatever a visible bed still waits for, one of the requests is for a minute at least as old.
spec fn serves_backlog(before: Director, after: Director, requests: [Request]) -> Bool {
  every since: Batch {
    if after.has_backlog(since) {
      any request in requests { before.is_for_backlog(request, since) }
    }
  }
}

// No visible bed has lost a request, or has started to wait for one.
spec fn spares_visible_beds(before: Director, after: Director) -> Bool {
  (before.has_waiting_bed(is_visible: true) or not after.has_waiting_bed(is_visible: true))
    and every request: Request {
      if before.is_for_visible_bed(request) { after.is_for_visible_bed(request) }
    }
}

// The beds wait for the same minutes and the same renders as they did.
spec fn has_same_work(before: Director, after: Director) -> Bool {
  gains_no_backlog(before, after)
    and after.has_waiting_bed(is_visible: true) == before.has_waiting_bed(is_visible: true)
    and after.has_waiting_bed(is_visible: false) == before.has_waiting_bed(is_visible: false)
    and after.is_selected_bed_waiting(is_visible: true)
      == before.is_selected_bed_waiting(is_visible: true)
    and (every request: Request { after.is_awaited(request) == before.is_awaited(request) })
    and every request: Request {
      after.is_for_visible_bed(request) == before.is_for_visible_bed(request)
    }
}

spec fn reports(request: Request, lights: [Light], bed: BedId, light: Light) -> Bool {
  any index, id in request.beds { id == bed and lights.get(index) == light }
}

spec fn Request.will_answer(self, bed: BedId, date: DateId, mark: Mark) -> Bool {
  date == @date and mark.minute == @minute and mark.stage == :asked(@id) and @beds.has(bed)
}

spec fn Reach.touches(self, bed: BedId, minute: Int) -> Bool {
  bed == @bed and @first <= minute <= @last
}

spec fn DatedNeed.goes_before(self, other: DatedNeed, priority: Priority, shown: DateId) -> Bool {
  if priority is :oldest_first and @need.last_reach != other.need.last_reach {
    @need.last_reach < other.need.last_reach
  } else if @tier(shown) != other.tier(shown) {
    @tier(shown) < other.tier(shown)
  } else if @need.gap != other.need.gap {
    @need.gap > other.need.gap
  } else if @date != other.date {
    @date < other.date
  } else {
    @need.minute < other.need.minute
  }
}

// The usual order has four parts. In those of the coarse times, every gap is 0.
spec fn DatedNeed.tier(self, shown: DateId) -> Int {
  match (@date == shown, @need.is_coarse) {
    (true, true) => 1
    (true, false) => 2
    (false, true) => 3
    (false, false) => 4
  }
}

spec fn Bed.needs(self, dated: DatedNeed) -> Bool {
  opaque
  @timelines.get(dated.date) is some(timeline) and timeline.needs(dated.need)
}

spec fn Director.needs(self, need: DatedNeed, is_visible: Bool) -> Bool {
  opaque
  any _, bed in @beds { bed.is_visible == is_visible and bed.needs(need) }
}

// One of the visible beds, or one of the hidden ones, needs this, and none has a more urgent need.
spec fn Director.is_most_urgent(self, need: DatedNeed, is_visible: Bool) -> Bool {
  opaque
  @needs(need, is_visible) and every other: DatedNeed {
    if @needs(other, is_visible) { not other.goes_before(need, @priority(is_visible), @shown) }
  }
}

spec fn Director.selected_bed_needs(self, need: DatedNeed, is_visible: Bool) -> Bool {
  @selected is some(id)
    and @beds.get(id) is some(bed)
    and bed.is_visible == is_visible
    and bed.needs(need)
}

spec fn Director.is_selected_bed_waiting(self, is_visible: Bool) -> Bool {
  opaque
  @selected is some(id)
    and @beds.get(id) is some(bed)
    and bed.is_visible == is_visible
    and bed.is_waiting()
}

spec fn Director.is_for_selected_bed(self, request: Request) -> Bool {
  @selected is some(id) and request.beds.has(id)
}

spec fn Director.is_most_urgent_on_selected_bed(self, need: DatedNeed, is_visible: Bool) -> Bool {
  opaque
  @selected_bed_needs(need, is_visible) and every other: DatedNeed {
    if @selected_bed_needs(other, is_visible) {
      not other.goes_before(need, @priority(is_visible), @shown)
    }
  }
}

// The next request is an even one, and a visible bed has an older need than any of the selected
// one's.
spec fn Director.is_contested(self) -> Bool {
  opaque
  @visible_requests % 2 == 1
    and @is_selected_bed_waiting(is_visible: true)
    and any older: DatedNeed {
      @needs(older, is_visible: true) and every own: DatedNeed {
        if @selected_bed_needs(own, is_visible: true) {
          older.need.last_reach < own.need.last_reach
        }
      }
    }
}

spec fn Bed.has_reach_since(self, since: Batch) -> Bool {
  opaque
  any date: DateId {
    any batch in @last_reaches(date) { batch >= since }
  }
}

// The selected bed has been reached since the lead began.
spec fn Director.is_dragged(self) -> Bool {
  @selected is some(id)
    and @lead is some(since)
    and @beds.get(id) is some(bed)
    and bed.has_reach_since(since)
}

// A visible bed was selected and wasn't being dragged over. It has begun a lead, or kept the same
// one.
spec fn uses_lead(before: Director, after: Director) -> Bool {
  before.selected is some(id)
    and before.beds.get(id)?.is_visible == true
    and not before.is_dragged()
    and after.lead == (before.lead else after.batch)
}

spec fn Director.next_lead(self, is_visible: Bool) -> Batch? {
  if not is_visible or @visible_requests % 2 == 0 { return @lead }
  if not @is_contested() { return none }
  if @is_dragged() or @lead is none { @batch } else { @lead }
}

// The hidden beds only get a turn when no visible one is waiting. In each group the selected bed
// goes first, unless it's being dragged over and the request is contested.
spec fn Director.is_next_in_line(self, date: DateId, minute: Minute) -> Bool {
  opaque
  any next: DatedNeed {
    next.date == date
      and next.need.minute == minute
      and @goes_next(next, is_visible: @has_waiting_bed(is_visible: true))
  }
}

spec fn Director.goes_next(self, need: DatedNeed, is_visible: Bool) -> Bool {
  if @is_selected_bed_waiting(is_visible) and not (@is_contested() and @is_dragged()) {
    @is_most_urgent_on_selected_bed(need, is_visible)
  } else {
    @is_most_urgent(need, is_visible)
  }
}

spec fn Queue.has_need_of(self, bed: Bed, need: Need) -> Bool {
  bed.is_visible == @is_visible and bed.needs(DatedNeed { date: @date, need })
}

// One of the queue's beds needs `head`, and none has a more urgent need.
spec fn Queue.has_head(self, beds: Map<BedId, Bed>, head: Need?) -> Bool {
  opaque
  (if head is some(need) {
    any _, bed in beds { @has_need_of(bed, need) }
  } else {
    true
  })
    and every _, bed in beds {
      every other: Need {
        if @has_need_of(bed, other) {
          head is some(need) and not other.goes_before(need, @priority)
        }
      }
    }
}

spec fn Memo.has_true_heads(self, beds: Map<BedId, Bed>) -> Bool {
  opaque
  every queue, head in @heads { queue.has_head(beds, head) }
}

spec fn Memo.has_true_reports(self, beds: Map<BedId, Bed>, dates: Map<DateId, Date>) -> Bool {
  opaque
  every id, date in dates {
    if @reported.has(id) {
      every _, bed in beds { bed.is_reported_on(id, date.days) }
    }
  }
}

// Nothing is left of that date, and nothing has been added.
spec fn forgets(before: Memo, after: Memo, date: DateId) -> Bool {
  (every queue, head in after.heads {
    queue.date != date and before.heads.get(queue) == some(head)
  })
    and every other: DateId {
      if after.reported.has(other) { other != date and before.reported.has(other) }
    }
}

// The same beds are visible and hidden, and on every other date they're as they were.
spec fn differ_only_on(before: Map<BedId, Bed>, after: Map<BedId, Bed>, date: DateId) -> Bool {
  every id: BedId {
    if before.get(id) is some(was) {
      after.get(id) is some(now)
        and now.is_visible == was.is_visible
        and agree_except(was, now, date)
        and every other: DateId {
          other == date or now.reported.entries.get(other) == was.reported.entries.get(other)
        }
    } else {
      not after.has(id)
    }
  }
}
