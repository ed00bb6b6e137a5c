// The terms that the claims in shade.stet use.

part of shade

// The bed has a study of each date's day, and no others.
spec fn Bed.follows(self, dates: Map<DateId, Date>) -> Bool {
  every date: DateId { @studies.get(date)?.timeline.day == dates.get(date)?.day }
}

// Only the coarse times are due. Nothing has been asked, seen, reached or reported.
spec fn Study.is_new(self) -> Bool {
  @reported is none and @timeline.last_reaches.is_empty() and every mark in @timeline.marks {
    mark.stage is :due and @timeline.day.is_coarse(mark.minute)
  }
}

spec fn Director.study(self, id: BedId, date: DateId) -> Study? {
  if @beds.get(id) is some(bed) { bed.studies.get(date) } else { none }
}

spec fn Bed.has(self, date: DateId, mark: Mark) -> Bool {
  @studies.get(date) is some(study) and study.timeline.has(mark)
}

spec fn Director.has(self, id: BedId, date: DateId, mark: Mark) -> Bool {
  @beds.get(id) is some(bed) and bed.has(date, mark)
}

spec fn is_gained(before: Director, after: Director, id: BedId, date: DateId, mark: Mark) -> Bool {
  after.has(id, date, mark) and not before.has(id, date, mark)
}

spec fn Director.has_sample(self, id: BedId, date: DateId, minute: Minute) -> Bool {
  @has(id, date, Mark { minute, stage: :seen(:sun) })
    or @has(id, date, Mark { minute, stage: :seen(:shade) })
}

spec fn Director.counts_as(self, id: BedId, date: DateId, minute: Minute, light: Light) -> Bool {
  opaque
  @study(id, date) is some(study) and study.timeline.counts_as(minute, light)
}

spec fn Director.is_resolved(self, id: BedId, date: DateId, minute: Minute) -> Bool {
  @study(id, date) is some(study) and study.timeline.is_resolved(minute)
}

spec fn Bed.is_fully_seen(self) -> Bool {
  every _, study in @studies { study.timeline.is_fully_seen() }
}

spec fn Director.has_totals(self, id: BedId, date: DateId, totals: Totals) -> Bool {
  @study(id, date) is some(study)
    and study.timeline.has_totals(totals)
    and @dates.get(date) is some(studied)
    and totals.sunny + totals.shaded + totals.unresolved == studied.day.length
}

spec fn Director.last_reported(self, id: BedId, date: DateId) -> Totals? {
  if @study(id, date) is some(study) { study.reported } else { none }
}

spec fn keeps_last_reported(before: Director, after: Director) -> Bool {
  every id: BedId {
    every date: DateId {
      after.last_reported(id, date) == before.last_reported(id, date)
    }
  }
}

// The bed's true totals on that date are among those sent, or else are the last ones that were.
spec fn has_told(
  before: Director,
  after: Director,
  sent: [BedTotals],
  id: BedId,
  date: DateId,
) -> Bool {
  after.last_reported(id, date) is some(totals)
    and after.has_totals(id, date, totals)
    and (before.last_reported(id, date) == totals or sent.has(BedTotals { bed: id, totals, date }))
}

spec fn has_told_totals(before: Director, after: Director, sent: [BedTotals]) -> Bool {
  every id: BedId {
    every date: DateId {
      if after.beds.has(id) and after.dates.has(date) { has_told(before, after, sent, id, date) }
    }
  }
}

// Each of the season's totals is every date's minutes of that kind, times its days.
spec fn Bed.has_season(self, dates: Map<DateId, Date>, season: Totals) -> Bool {
  all = dates.entry_list()
  season.sunny == all.sum(date => @minutes_in(date.key, :sun) * date.value.days)
    and season.shaded == all.sum(date => @minutes_in(date.key, :shade) * date.value.days)
    and season.unresolved == all.sum(date => @minutes_unresolved(date.key) * date.value.days)
    and season.sunny + season.shaded + season.unresolved
      == all.sum(date => date.value.day.length * date.value.days)
}

spec fn Bed.minutes_in(self, date: DateId, light: Light) -> Int {
  study = @studies.get(date) else return 0
  study.timeline.count_before(study.timeline.day.length, light)
}

spec fn Bed.minutes_unresolved(self, date: DateId) -> Int {
  study = @studies.get(date) else return 0
  study.timeline.count_unresolved()
}

spec fn Director.has_season(self, id: BedId, season: Totals) -> Bool {
  @beds.get(id) is some(bed) and bed.has_season(@dates, season)
}

// What the caller was last told of each date is true.
spec fn Bed.is_reported(self) -> Bool {
  every _, study in @studies {
    study.reported is some(totals) and study.timeline.has_totals(totals)
  }
}

spec fn Director.last_season(self, id: BedId) -> Totals? {
  if @beds.get(id) is some(bed) { bed.reported_season } else { none }
}

// The bed's true season is among those sent, or else is the last one that was.
spec fn has_told_season(before: Director, after: Director, sent: [BedSeason], id: BedId) -> Bool {
  after.last_season(id) is some(totals)
    and after.has_season(id, totals)
    and (before.last_season(id) == totals or sent.has(BedSeason { bed: id, totals }))
}

spec fn changes_only(before: Director, after: Director, bed: BedId) -> Bool {
  every other: BedId {
    other == bed or after.beds.get(other) == before.beds.get(other)
  }
}

spec fn changes_only_date(before: Director, after: Director, date: DateId) -> Bool {
  every other: DateId {
    other == date
      or (after.dates.get(other) == before.dates.get(other)
        and every id: BedId { after.study(id, other) == before.study(id, other) })
  }
}

// Nothing that the reach touches on that date is counted or awaited, and all else is kept. Just the
// minutes that it touches have it as their last reach.
spec fn applies_reach(before: Director, after: Director, on: DateId, reach: Reach) -> Bool {
  every id: BedId {
    every date: DateId {
      (every mark: Mark {
        if date == on and reach.touches(id, mark.minute) {
          mark.stage is :due or not after.has(id, date, mark)
        } else {
          after.has(id, date, mark) == before.has(id, date, mark)
        }
      })
        and every minute in 0..before.day_length(date) {
          if date == on and reach.touches(id, minute) {
            not after.is_resolved(id, date, minute)
              and after.last_reach(id, date, minute) == before.batch
          } else {
            after.last_reach(id, date, minute) == before.last_reach(id, date, minute)
          }
        }
    }
  }
}

spec fn Director.day_length(self, date: DateId) -> DayLength { @dates.get(date)?.day.length else 0 }

// Whatever has newly been asked for has a request id that was never used before.
spec fn asks_only_anew(before: Director, after: Director) -> Bool {
  before.next_request <= after.next_request and every id: BedId {
    every date: DateId {
      every mark: Mark {
        if mark.stage is :asked(request) and after.has(id, date, mark) {
          before.has(id, date, mark) or request >= before.next_request
        }
      }
    }
  }
}

spec fn gains_no_sample(before: Director, after: Director) -> Bool {
  every id: BedId {
    every date: DateId {
      every mark: Mark {
        if mark.stage is :seen(_) and after.has(id, date, mark) { before.has(id, date, mark) }
      }
    }
  }
}

// Every minute that was resolved still is, and in the same light.
spec fn keeps_resolved(before: Director, after: Director) -> Bool {
  every id: BedId {
    every date: DateId {
      every minute: Minute {
        every light: Light {
          if before.counts_as(id, date, minute, light) { after.counts_as(id, date, minute, light) }
        }
      }
    }
  }
}

spec fn Director.last_reach(self, id: BedId, date: DateId, minute: Minute) -> Batch {
  if @study(id, date) is some(study) { study.timeline.last_reach(minute) } else { never_reached }
}

spec fn Director.last_reaches(self, id: BedId, date: DateId) -> [Batch] {
  if @study(id, date) is some(study) { study.timeline.last_reaches } else { [] }
}

spec fn keeps_last_reaches(before: Director, after: Director) -> Bool {
  every id: BedId {
    every date: DateId {
      after.last_reaches(id, date) == before.last_reaches(id, date)
    }
  }
}

spec fn none_is_after(batches: [Batch], latest: Batch) -> Bool {
  opaque
  every batch in batches { batch <= latest }
}

// Requests may have been made or withdrawn, but all that's known of each bed is as it was.
spec fn only_reschedules(before: Director, after: Director) -> Bool {
  keeps_resolved(before, after)
    and keeps_last_reaches(before, after)
    and asks_only_anew(before, after)
    and gains_no_sample(before, after)
    and gains_no_sample(after, before)
    and keeps_last_reported(before, after)
    and every id: BedId {
      after.beds.get(id)?.is_visible == before.beds.get(id)?.is_visible
    }
}

// A bed is waiting if it needs a sample, on any date, that no request has been made for.
spec fn Bed.is_waiting(self) -> Bool {
  any _, study in @studies {
    any mark in study.timeline.marks { mark.stage is :due }
  }
}

spec fn Director.has_waiting_bed(self, is_visible: Bool) -> Bool {
  any _, bed in @beds { bed.is_visible == is_visible and bed.is_waiting() }
}

spec fn Director.is_awaited(self, request: Request) -> Bool {
  any id in request.beds {
    @has(id, request.date, Mark { minute: request.minute, stage: :asked(request.id) })
  }
}

spec fn Director.is_for_visible_bed(self, request: Request) -> Bool {
  any id in request.beds {
    @beds.get(id) is some(bed)
      and bed.is_visible
      and bed.has(request.date, Mark { minute: request.minute, stage: :asked(request.id) })
  }
}

spec fn Director.is_due_for(self, date: DateId, minute: Minute, is_visible: Bool) -> Bool {
  any _, bed in @beds {
    bed.is_visible == is_visible and bed.has(date, Mark { minute, stage: :due })
  }
}

// A visible bed is waiting for a minute that has been left alone since this batch, or longer.
spec fn Director.has_backlog(self, since: Batch) -> Bool {
  opaque
  any _, bed in @beds {
    bed.is_visible and any _, study in bed.studies {
      any mark in study.timeline.marks {
        mark.stage is :due and study.timeline.last_reach(mark.minute) <= since
      }
    }
  }
}

// The request is for a visible bed on which its minute has been left alone for that long.
spec fn Director.is_for_backlog(self, request: Request, since: Batch) -> Bool {
  opaque
  any id in request.beds {
    @beds.get(id)?.is_visible == true and @last_reach(id, request.date, request.minute) <= since
  }
}

spec fn gains_no_backlog(before: Director, after: Director) -> Bool {
  every since: Batch {
    if after.has_backlog(since) { before.has_backlog(since) }
  }
}

// Whatever a visible bed still waits for, one of the requests is for a minute at least as old.
spec fn serves_backlog(before: Director, after: Director, requests: [Request]) -> Bool {
  every since: Batch {
    if after.has_backlog(since) {
      any request in requests { before.is_for_backlog(request, since) }
    }
  }
}

// No visible bed has lost a request, or has started to wait for one.
spec fn spares_visible_beds(before: Director, after: Director) -> Bool {
  (before.has_waiting_bed(is_visible: true) or not after.has_waiting_bed(is_visible: true))
    and every request: Request {
      if before.is_for_visible_bed(request) { after.is_for_visible_bed(request) }
    }
}

spec fn reports(request: Request, lights: [Light], bed: BedId, light: Light) -> Bool {
  any index, id in request.beds { id == bed and lights.get(index) == light }
}

spec fn Request.will_answer(self, bed: BedId, date: DateId, mark: Mark) -> Bool {
  date == @date and mark.minute == @minute and mark.stage == :asked(@id) and @beds.has(bed)
}

spec fn Reach.touches(self, bed: BedId, minute: Int) -> Bool {
  bed == @bed and @first <= minute <= @last
}

spec fn DatedNeed.goes_before(self, other: DatedNeed, priority: Priority, shown: DateId) -> Bool {
  if priority is :oldest_first and @need.last_reach != other.need.last_reach {
    @need.last_reach < other.need.last_reach
  } else if @tier(shown) != other.tier(shown) {
    @tier(shown) < other.tier(shown)
  } else if @need.gap != other.need.gap {
    @need.gap > other.need.gap
  } else if @date != other.date {
    @date < other.date
  } else {
    @need.minute < other.need.minute
  }
}

// The usual order has four parts. In those of the coarse times, every gap is 0.
spec fn DatedNeed.tier(self, shown: DateId) -> Int {
  match (@date == shown, @need.is_coarse) {
    (true, true) => 1
    (true, false) => 2
    (false, true) => 3
    (false, false) => 4
  }
}

spec fn Bed.needs(self, dated: DatedNeed) -> Bool {
  @studies.get(dated.date) is some(study) and study.timeline.needs(dated.need)
}

spec fn Director.needs(self, need: DatedNeed, is_visible: Bool) -> Bool {
  opaque
  any _, bed in @beds { bed.is_visible == is_visible and bed.needs(need) }
}

// One of the visible beds, or one of the hidden ones, needs this, and none has a more urgent need.
spec fn Director.is_most_urgent(self, need: DatedNeed, is_visible: Bool) -> Bool {
  opaque
  @needs(need, is_visible) and every other: DatedNeed {
    if @needs(other, is_visible) { not other.goes_before(need, @priority(is_visible), @shown) }
  }
}

// The hidden beds only get a turn when no visible one is waiting.
spec fn Director.is_next_in_line(self, date: DateId, minute: Minute) -> Bool {
  opaque
  any next: DatedNeed {
    next.date == date
      and next.need.minute == minute
      and @is_most_urgent(next, is_visible: @has_waiting_bed(is_visible: true))
  }
}
