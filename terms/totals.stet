// Terms for a bed's true totals and season, and then for what the caller has been told of them.

part of shade

spec fn Bed.minutes_in(self, date: DateId, light: Light) -> Int {
  timeline = @timelines.get(date) else return 0
  timeline.count_before(timeline.day.length, light)
}

spec fn Bed.minutes_unresolved(self, date: DateId) -> Int {
  timeline = @timelines.get(date) else return 0
  timeline.count_unresolved()
}

// Each of the totals is the number of minutes of its kind, and they add up to the day's length.
spec fn Bed.has_totals(self, date: DateId, totals: Totals) -> Bool {
  opaque
  @timelines.get(date) is some(timeline)
    and timeline.has_totals(totals)
    and totals.sunny + totals.shaded + totals.unresolved == timeline.day.length
}

spec fn Director.has_totals(self, id: BedId, date: DateId, totals: Totals) -> Bool {
  @beds.get(id) is some(bed) and bed.has_totals(date, totals)
}

// Each of the season's totals is every date's minutes of that kind, times its days.
spec fn Bed.has_season(self, dates: Map<DateId, Date>, season: Totals) -> Bool {
  opaque
  all = dates.entry_list()
  season.sunny == all.sum(date => @minutes_in(date.key, :sun) * date.value.days)
    and season.shaded == all.sum(date => @minutes_in(date.key, :shade) * date.value.days)
    and season.unresolved == all.sum(date => @minutes_unresolved(date.key) * date.value.days)
    and season.sunny + season.shaded + season.unresolved
      == all.sum(date => date.value.day.length * date.value.days)
}

spec fn Director.has_season(self, id: BedId, season: Totals) -> Bool {
  @beds.get(id) is some(bed) and bed.has_season(@dates, season)
}

// The ledger has the bed's true totals on that date, and the days that it stands for.
spec fn Bed.is_told_on(self, date: DateId, days: DayCount) -> Bool {
  @ledger.entries.get(date) is some(entry)
    and entry.days == days
    and @has_totals(date, entry.totals)
}

spec fn Bed.told_totals(self, date: DateId) -> Totals? { @ledger.entries.get(date)?.totals }

spec fn Director.told_totals(self, id: BedId, date: DateId) -> Totals? {
  if @beds.get(id) is some(bed) { bed.told_totals(date) } else { none }
}

spec fn keeps_told_totals(before: Director, after: Director) -> Bool {
  every id: BedId {
    every date: DateId { after.told_totals(id, date) == before.told_totals(id, date) }
  }
}

// The bed's true totals on that date are among those sent, or else are the last ones that were.
spec fn has_told(
  before: Director,
  after: Director,
  sent: [BedTotals],
  id: BedId,
  date: DateId,
) -> Bool {
  after.told_totals(id, date) is some(totals)
    and after.has_totals(id, date, totals)
    and (before.told_totals(id, date) == totals or sent.has(BedTotals { bed: id, totals, date }))
}

spec fn has_told_totals(before: Director, after: Director, sent: [BedTotals]) -> Bool {
  every id: BedId {
    every date: DateId {
      if after.beds.has(id) and after.dates.has(date) { has_told(before, after, sent, id, date) }
    }
  }
}

spec fn Director.told_season(self, id: BedId) -> Totals? {
  if @beds.get(id) is some(bed) { bed.told_season } else { none }
}

spec fn keeps_told_seasons(before: Director, after: Director) -> Bool {
  opaque
  every id: BedId { after.told_season(id) == before.told_season(id) }
}

// The bed's true season is among those sent, or else is the last one that was.
spec fn has_told_season(before: Director, after: Director, sent: [BedSeason], id: BedId) -> Bool {
  after.told_season(id) is some(totals)
    and after.has_season(id, totals)
    and (before.told_season(id) == totals or sent.has(BedSeason { bed: id, totals }))
}

// Nothing has changed but the memo, and what the caller was last told of each bed.
spec fn changes_only_bookkeeping(before: Director, after: Director) -> Bool {
  identical(after, Director { ..before, beds: after.beds, memo: after.memo }) and every id: BedId {
    after.beds.get(id)?.is_visible == before.beds.get(id)?.is_visible
      and identical(after.beds.get(id)?.timelines, before.beds.get(id)?.timelines)
  }
}
