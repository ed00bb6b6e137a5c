// Terms for which beds and dates there are, and for which of them a call leaves alone.

part of shade

spec fn Bed.day(self, date: DateId) -> Day? {
  opaque
  @timelines.get(date)?.day
}

spec fn Director.day_length(self, date: DateId) -> DayLength { @dates.get(date)?.day.length else 0 }

spec fn Director.timeline(self, id: BedId, date: DateId) -> Timeline? {
  if @beds.get(id) is some(bed) { bed.timelines.get(date) } else { none }
}

// The bed has a timeline for each date's day, and keeps nothing for any other date.
spec fn Bed.follows(self, dates: Map<DateId, Date>) -> Bool {
  every date: DateId {
    @day(date) == dates.get(date)?.day and (dates.has(date) or not @ledger.entries.has(date))
  }
}

// Only the coarse times are due. Nothing has been asked, seen, reached or told to the caller.
spec fn Bed.is_new_on(self, date: DateId) -> Bool {
  not @ledger.entries.has(date) and @reach_batches(date).is_empty() and every mark: Mark {
    if @has(date, mark) {
      mark.stage is :due and @day(date) is some(day) and day.is_coarse(mark.minute)
    }
  }
}

// The two beds have the same timeline on that date, or neither has one.
spec fn agree_on(one: Bed, other: Bed, date: DateId) -> Bool {
  identical(one.timelines.get(date), other.timelines.get(date))
}

spec fn agree_except(one: Bed, other: Bed, date: DateId) -> Bool {
  every on: DateId { on == date or agree_on(one, other, on) }
}

// Nothing is left of that date, and all else is as it was.
spec fn drops_date(before: Bed, after: Bed, date: DateId) -> Bool {
  identical(after, Bed { ..before, timelines: after.timelines, ledger: after.ledger })
    and agree_except(before, after, date)
    and every on: DateId {
      if on == date {
        not after.timelines.has(on)
          and after.day(on) is none
          and after.reach_batches(on).is_empty()
          and not after.ledger.entries.has(on)
          and every mark: Mark { not after.has(on, mark) }
      } else {
        after.day(on) == before.day(on)
          and after.reach_batches(on) == before.reach_batches(on)
          and after.ledger.entries.get(on) == before.ledger.entries.get(on)
          and every mark: Mark { after.has(on, mark) == before.has(on, mark) }
      }
    }
}

// Every other bed is as it was.
spec fn changes_only(before: Director, after: Director, bed: BedId) -> Bool {
  every other: BedId {
    other == bed or after.beds.get(other) == before.beds.get(other)
  }
}

// Every other date is as it was, and so is what each bed has on it.
spec fn changes_only_date(before: Director, after: Director, date: DateId) -> Bool {
  every other: DateId {
    other == date
      or (after.dates.get(other) == before.dates.get(other) and every id: BedId {
        after.timeline(id, other) == before.timeline(id, other)
          and after.told_totals(id, other) == before.told_totals(id, other)
      })
  }
}
