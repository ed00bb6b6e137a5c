// Lemmas about what a Director has left to do.

part of shade

proof fn idle_is_fully_seen(director: Director) {
  claim if director.in_progress.is_empty()
      and not director.has_waiting_bed(is_visible: true)
      and not director.has_waiting_bed(is_visible: false) {
    every _, bed in director.beds { bed.is_fully_seen() }
  }

  prove every id, bed in director.beds {
    every date, timeline in bed.timelines {
      every mark in timeline.marks { bed.has(date, mark) and director.has(id, date, mark) }
    }
  }
}

proof fn contest_is_decided(
  director: Director,
  usual: DatedNeed,
  own: DatedNeed,
  is_visible: Bool,
) {
  require director.has_waiting_bed(is_visible: true) == is_visible
  require director.is_most_urgent(usual, is_visible)
  require if director.is_selected_bed_waiting(is_visible) {
    director.is_most_urgent_on_selected_bed(own, is_visible)
  } else {
    own == usual
  }

  claim director.is_contested()
    == (is_visible
      and director.is_oldest_turn()
      and usual.need.left_alone_since < own.need.left_alone_since)
  claim if director.is_contested() and director.is_dragged() {
    director.is_next_in_line(usual.date, usual.need.minute)
  } else {
    director.is_next_in_line(own.date, own.need.minute)
  }
}

proof fn next_is_oldest(director: Director, next: DatedNeed, other: DatedNeed) {
  require director.goes_next(next, is_visible: true) and director.needs(other, is_visible: true)
  require director.is_oldest_turn() and (director.is_dragged() or not director.is_contested())
  claim director.needs(next, is_visible: true)
    and next.need.left_alone_since <= other.need.left_alone_since
}

proof fn selected_is_next(director: Director, date: DateId, minute: Minute) {
  require director.is_next_in_line(date, minute)
  claim if director.is_selected_bed_waiting(is_visible: true) and not director.is_dragged() {
    director.selected is some(id) and director.has(id, date, Mark { minute, stage: :due })
  }
}

proof fn update_starts_no_drag(before: Director, after: Director) {
  require keeps_reach_batches(before, after) and after.selected == before.selected
  require keeps_or_resets_lead(before, after) and after.batch == before.batch
  require before.has_empty_batch()
  claim if after.is_dragged() { before.is_dragged() }
}

// One more request for a visible bed, from `before` to `after`, in the update that began at
// `first`.
proof fn turn_is_honored(
  first: Director,
  before: Director,
  after: Director,
  earlier: [Request],
  request: Request,
) {
  require honors_turns(first, before, earlier) and gains_no_backlog(before, after)
  require first.visible_requests <= before.visible_requests
  require after.visible_requests == before.visible_requests + 1
  require keeps_reach_batches(first, before) and first.selected == before.selected
  require first.batch == before.batch == after.batch
  require every id: BedId {
    before.beds.get(id)?.is_visible == first.beds.get(id)?.is_visible
  }

  require if before.is_oldest_turn() {
    uses_lead(before, after) or before.is_for_oldest_minute(request)
  } else {
    after.lead == before.lead
  }

  claim honors_turns(first, after, earlier + [request])

  ages_are_kept(first, before)
  reaches_are_kept(first, before)
}

// What an update does before and after the visible beds' requests makes no difference to the turns.
proof fn turns_stay_honored(
  first: Director,
  before: Director,
  after: Director,
  last: Director,
  for_visible: [Request],
  requests: [Request],
) {
  require honors_turns(before, after, for_visible)
  require every request in for_visible { requests.has(request) }
  require identical(first.beds, before.beds) and first.selected == before.selected
  require first.lead == before.lead and first.visible_requests == before.visible_requests
  require last.lead == after.lead and last.visible_requests == after.visible_requests
  require last.batch == after.batch and gains_no_backlog(after, last)
  claim honors_turns(first, last, requests)

  ages_are_kept(first, before)
}

proof fn reaches_are_kept(before: Director, after: Director) {
  require keeps_reach_batches(before, after)
  claim every id: BedId {
    every since: Batch {
      if before.beds.get(id) is some(was) and after.beds.get(id) is some(now) {
        now.has_reach_since(since) == was.has_reach_since(since)
      }
    }
  }
}

proof fn oldest_is_next(director: Director, request: Request) {
  require director.is_next_in_line(request.date, request.minute)
  require every id: BedId {
    request.beds.has(id)
      == director.has(id, request.date, Mark { minute: request.minute, stage: :due })
  }

  claim every since: Batch {
    if director.is_oldest_turn()
        and (director.is_dragged() or not director.is_contested())
        and director.has_backlog(since) {
      director.is_for_backlog(request, since)
    }
  }

  prove every next: DatedNeed {
    every other: DatedNeed {
      if director.is_oldest_turn()
          and (director.is_dragged() or not director.is_contested())
          and director.goes_next(next, is_visible: true)
          and director.needs(other, is_visible: true) {
        director.needs(next, is_visible: true)
          and next.need.left_alone_since <= other.need.left_alone_since
      }
    }
  } by {
    next_is_oldest(director, next, other)
  }

  prove every since: Batch {
    if director.has_backlog(since) {
      director.has_waiting_bed(is_visible: true) and any dated: DatedNeed {
        director.needs(dated, is_visible: true) and dated.need.left_alone_since <= since
      }
    }
  } by {
    backlog_is_needed(director, since)
  }

  prove every dated: DatedNeed {
    every since: Batch {
      if dated.date == request.date
          and dated.need.minute == request.minute
          and director.needs(dated, is_visible: true)
          and dated.need.left_alone_since <= since {
        director.is_for_backlog(request, since)
      }
    }
  } by {
    request_is_as_old(director, request, dated, since)
  }
}

proof fn request_is_as_old(director: Director, request: Request, dated: DatedNeed, since: Batch) {
  spec due = Mark { minute: request.minute, stage: :due }

  require every id: BedId { request.beds.has(id) == director.has(id, request.date, due) }
  require dated.date == request.date and dated.need.minute == request.minute
  require director.needs(dated, is_visible: true) and dated.need.left_alone_since <= since

  claim director.is_for_backlog(request, since)

  prove every id, bed in director.beds {
    if bed.needs(dated) {
      director.has(id, request.date, due)
        and director.left_alone_since(id, request.date, request.minute)
          == dated.need.left_alone_since
    }
  }
}

proof fn backlog_is_needed(director: Director, since: Batch) {
  require director.has_backlog(since)
  claim director.has_waiting_bed(is_visible: true)
  claim any dated: DatedNeed {
    director.needs(dated, is_visible: true) and dated.need.left_alone_since <= since
  }

  prove every _, bed in director.beds {
    every date: DateId {
      every mark: Mark {
        if mark.stage is :due and bed.has(date, mark) {
          any dated: DatedNeed {
            bed.needs(dated)
              and dated.need.left_alone_since == bed.left_alone_since(date, mark.minute)
          }
        }
      }
    }
  } by {
    due_is_needed_on(bed, date, mark)
  }
}

proof fn due_is_needed_on(bed: Bed, date: DateId, mark: Mark) {
  require mark.stage is :due and bed.has(date, mark)
  claim any dated: DatedNeed {
    bed.needs(dated) and dated.need.left_alone_since == bed.left_alone_since(date, mark.minute)
  }

  if bed.timelines[date].marks.find(mark) is some(at) {
    timeline.due_is_needed(bed.timelines[date], at)
  }

  prove every need: Need {
    if bed.timelines[date].needs(need) { bed.needs(DatedNeed { date, need }) }
  }
}

proof fn backlog_only_shrinks(before: Director, after: Director) {
  require keeps_reach_batches(before, after)
  require every id: BedId {
    after.beds.get(id)?.is_visible == before.beds.get(id)?.is_visible
  }

  require every id: BedId {
    every date: DateId {
      every mark: Mark {
        if mark.stage is :due and after.has(id, date, mark) { before.has(id, date, mark) }
      }
    }
  }

  claim gains_no_backlog(before, after)
  claim every is_visible: Bool {
    if after.has_waiting_bed(is_visible) { before.has_waiting_bed(is_visible) }
  }

  claim if after.selected == before.selected and after.is_selected_bed_waiting(is_visible: true) {
    before.is_selected_bed_waiting(is_visible: true)
  }

  prove every id, bed in after.beds {
    every date: DateId {
      every mark: Mark {
        if mark.stage is :due and bed.has(date, mark) {
          after.has(id, date, mark) and before.beds[id].has(date, mark)
        }
      }
    }
  }
}

proof fn dates_fit_in_a_year(director: Director) {
  claim director.dates.size <= days_per_year

  pigeonhole_in_range(director.dates.keys(), date => date, 0, days_per_year)
}

proof fn totals_fit_in_day(bed: Bed, date: DateId, totals: Totals, days: DayCount) {
  require bed.has_totals(date, totals)
  claim totals.sunny == bed.minutes_in(date, :sun) and totals.shaded == bed.minutes_in(date, :shade)
  claim totals.unresolved == bed.minutes_unresolved(date)
  claim totals.sunny * days >= 0 and totals.shaded * days >= 0 and totals.unresolved * days >= 0
  claim bed.day(date) is some(day)
    and totals.sunny * days + totals.shaded * days + totals.unresolved * days == day.length * days
    and day.length * days <= 1440 * days_per_year
}

proof fn awaited_is_unresolved(
  director: Director,
  id: BedId,
  date: DateId,
  minute: Minute,
  request: RequestId,
) {
  require director.has(id, date, Mark { minute, stage: :asked(request) })
  claim not director.is_resolved(id, date, minute)
}

proof fn sample_is_resolved(director: Director, id: BedId, date: DateId, minute: Minute) {
  require director.has_sample(id, date, minute)
  claim director.is_resolved(id, date, minute)
}

proof fn renders_stay_awaited(before: Director, after: Director) {
  require every id: BedId {
    after.beds.get(id)?.is_visible == before.beds.get(id)?.is_visible
  }

  require every id: BedId {
    every date: DateId {
      every mark: Mark {
        if mark.stage is :asked(_) and before.has(id, date, mark) { after.has(id, date, mark) }
      }
    }
  }

  claim every request: Request {
    if before.is_awaited(request) { after.is_awaited(request) }
  }

  claim every request: Request {
    if before.is_for_visible_bed(request) { after.is_for_visible_bed(request) }
  }
}

proof fn bookkeeping_changes_no_work(before: Director, after: Director) {
  require changes_only_bookkeeping(before, after)
  claim has_same_work(before, after)
  claim every id: BedId {
    every date: DateId {
      every mark: Mark { after.has(id, date, mark) == before.has(id, date, mark) }
    }
  }

  backlog_only_shrinks(before, after)
  backlog_only_shrinks(after, before)
  renders_stay_awaited(before, after)
  renders_stay_awaited(after, before)
}

proof fn ages_are_kept(before: Director, after: Director) {
  require keeps_reach_batches(before, after)
  require every id: BedId {
    after.beds.get(id)?.is_visible == before.beds.get(id)?.is_visible
  }

  claim every request: Request {
    every since: Batch {
      after.is_for_backlog(request, since) == before.is_for_backlog(request, since)
    }
  }
}

proof fn answers_are_awaited(director: Director) {
  claim every id: BedId {
    every date: DateId {
      every mark: Mark {
        if mark.stage is :asked(_) and director.has(id, date, mark) {
          any request in director.in_progress {
            request.will_answer(id, date, mark) and director.is_awaited(request)
          }
        }
      }
    }
  }
}

proof fn seasons_stay_told(first: Director, before: Director, after: Director, sent: [BedSeason]) {
  require every id: BedId {
    if after.beds.has(id) { has_told_season(before, after, sent, id) }
  }

  require keeps_told_seasons(first, before)
  claim every id: BedId {
    if after.beds.has(id) { has_told_season(first, after, sent, id) }
  }
}

proof fn weighted_minutes_only_grow(before: Director, after: Director, id: BedId, light: Light) {
  require keeps_resolved(before, after) and identical(before.dates, after.dates)
  require before.beds.has(id) and after.beds.has(id)

  spec all = before.dates.entry_list()
  claim all.sum(date => before.beds[id].minutes_in(date.key, light) * date.value.days)
    <= all.sum(date => after.beds[id].minutes_in(date.key, light) * date.value.days)

  prove every date in all {
    before.beds[id].minutes_in(date.key, light) * date.value.days
      <= after.beds[id].minutes_in(date.key, light) * date.value.days
  } by {
    minutes_only_grow(before, after, id, date.key, light)
  }
}

proof fn minutes_only_grow(
  before: Director,
  after: Director,
  id: BedId,
  date: DateId,
  light: Light,
) {
  require keeps_resolved(before, after) and identical(before.dates, after.dates)
  require before.beds.has(id) and after.beds.has(id) and before.dates.has(date)
  claim before.beds[id].minutes_in(date, light) <= after.beds[id].minutes_in(date, light)

  prove before.beds[id].day(date) == before.dates[date].day
    and after.beds[id].day(date) == before.dates[date].day
  prove every minute: Minute {
    if before.beds[id].timelines[date].counts_as(minute, light) {
      before.counts_as(id, date, minute, light)
        and after.beds[id].timelines[date].counts_as(minute, light)
    }
  }
}

proof fn memo_stays_true(
  before: Director,
  memo: Memo,
  beds: Map<BedId, Bed>,
  dates: Map<DateId, Date>,
  date: DateId,
) {
  require forgets(before.memo, memo, date) and differ_only_on(before.beds, beds, date)
  require every other: DateId { other == date or dates.get(other) == before.dates.get(other) }
  claim memo.has_true_heads(beds) and memo.has_true_told_dates(beds, dates)

  prove every queue, head in memo.heads { queue.has_head(beds, head) } by {
    head_is_kept(queue, head, before.beds, beds)
  }
}

proof fn head_is_kept(queue: Queue, head: Need?, before: Map<BedId, Bed>, after: Map<BedId, Bed>) {
  require queue.has_head(before, head)
  require every id: BedId {
    after.get(id)?.is_visible == before.get(id)?.is_visible
      and if before.has(id) { agree_on(before[id], after[id], queue.date) } else { true }
  }

  claim queue.has_head(after, head)
}

proof fn heads_outlast_telling(before: Director, beds: Map<BedId, Bed>) {
  require every id: BedId {
    beds.get(id)?.is_visible == before.beds.get(id)?.is_visible
      and identical(beds.get(id)?.timelines, before.beds.get(id)?.timelines)
  }

  claim before.memo.has_true_heads(beds)

  prove every queue, head in before.memo.heads { queue.has_head(beds, head) } by {
    head_is_kept(queue, head, before.beds, beds)
  }
}

proof fn waiting_is_needing(director: Director, is_visible: Bool) {
  claim director.has_waiting_bed(is_visible)
    == any need: DatedNeed { director.needs(need, is_visible) }
  claim every next: DatedNeed {
    if director.needs(next, is_visible) {
      director.is_due_for(next.date, next.need.minute, is_visible)
    }
  }

  prove every _, bed in director.beds {
    every date: DateId {
      every mark: Mark {
        if mark.stage is :due and bed.has(date, mark) {
          any dated: DatedNeed { bed.needs(dated) }
        }
      }
    }
  } by {
    due_is_needed_on(bed, date, mark)
  }

  prove every _, bed in director.beds {
    every next: DatedNeed {
      if bed.needs(next) {
        bed.has(next.date, Mark { minute: next.need.minute, stage: :due })
      }
    }
  }
}

proof fn ledger_has_season(bed: Bed, dates: Map<DateId, Date>) {
  require bed.follows(dates) and every id, date in dates { bed.is_told_on(id, date.days) }
  claim bed.has_season(dates, bed.ledger.weighted_sum)

  spec all = dates.entry_list()
  spec entries = bed.ledger.entries
  prove every date in all {
    entries.has(date.key)
      and entries[date.key].days == date.value.days
      and entries[date.key].totals.sunny == bed.minutes_in(date.key, :sun)
      and entries[date.key].totals.shaded == bed.minutes_in(date.key, :shade)
      and entries[date.key].totals.unresolved == bed.minutes_unresolved(date.key)
      and (bed.minutes_in(date.key, :sun) * date.value.days
          + bed.minutes_in(date.key, :shade) * date.value.days
          + bed.minutes_unresolved(date.key) * date.value.days
        == date.value.day.length * date.value.days)
  }

  sums_by_date(
    entries,
    dates,
    entry => entry.totals.sunny * entry.days,
    date => bed.minutes_in(date.key, :sun) * date.value.days,
  )
  sums_by_date(
    entries,
    dates,
    entry => entry.totals.shaded * entry.days,
    date => bed.minutes_in(date.key, :shade) * date.value.days,
  )
  sums_by_date(
    entries,
    dates,
    entry => entry.totals.unresolved * entry.days,
    date => bed.minutes_unresolved(date.key) * date.value.days,
  )
}

// The two Maps have the same dates, though maybe in different orders.
proof fn sums_by_date(
  entries: Map<DateId, Entry>,
  dates: Map<DateId, Date>,
  of_entry: fn(Entry) -> Int,
  of_date: fn(MapEntry<DateId, Date>) -> Int,
) {
  require every id: DateId { entries.has(id) == dates.has(id) }
  require every date in dates.entry_list() { of_date(date) == of_entry(entries[date.key]) }
  claim entries.values().sum(of_entry) == dates.entry_list().sum(of_date)

  prove every id: DateId { entries.keys().count_of(id) == dates.keys().count_of(id) } by {
    distinct_is_counted_once(entries.keys(), id)
    distinct_is_counted_once(dates.keys(), id)
  }

  permutation_sum(entries.keys(), dates.keys(), id => if entries.get(id) is some(entry) {
    of_entry(entry)
  } else {
    0
  })

  prove entries.keys().map(id => if entries.get(id) is some(entry) { of_entry(entry) } else { 0 })
    == entries.values().map(of_entry)
  prove dates.keys().map(id => if entries.get(id) is some(entry) { of_entry(entry) } else { 0 })
    == dates.entry_list().map(of_date)
}

proof fn distinct_is_counted_once(ids: [DateId], id: DateId) {
  require ids.all_distinct(each => each)
  decreases ids.size
  claim ids.count_of(id) == if ids.has(id) { 1 } else { 0 }

  if ids.size > 0 { distinct_is_counted_once(ids[..ids.size - 1], id) }
}
