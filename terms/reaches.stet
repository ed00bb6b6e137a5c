// Terms for what an edit's reach does, and for how long each minute has been left alone.

part of shade

spec fn Reach.touches(self, bed: BedId, minute: Int) -> Bool {
  bed == @bed and @first <= minute <= @last
}

// Nothing that the reach touches on that date is counted or awaited, and all else is kept. Just the
// minutes that it touches have it as their last reach.
spec fn applies_reach(before: Director, after: Director, on: DateId, reach: Reach) -> Bool {
  every id: BedId {
    every date: DateId {
      (every mark: Mark {
        if date == on and reach.touches(id, mark.minute) {
          mark.stage is :due or not after.has(id, date, mark)
        } else {
          after.has(id, date, mark) == before.has(id, date, mark)
        }
      })
        and every minute in 0..before.day_length(date) {
          if date == on and reach.touches(id, minute) {
            not after.is_resolved(id, date, minute)
              and after.left_alone_since(id, date, minute) == before.batch
          } else {
            after.left_alone_since(id, date, minute) == before.left_alone_since(id, date, minute)
          }
        }
    }
  }
}

spec fn Bed.reach_batches(self, date: DateId) -> [Batch] {
  opaque
  if @timelines.get(date) is some(timeline) { timeline.reach_batches } else { [] }
}

spec fn Director.reach_batches(self, id: BedId, date: DateId) -> [Batch] {
  if @beds.get(id) is some(bed) { bed.reach_batches(date) } else { [] }
}

spec fn Bed.left_alone_since(self, date: DateId, minute: Minute) -> Batch {
  @reach_batches(date).get(minute) else never_reached
}

spec fn Director.left_alone_since(self, id: BedId, date: DateId, minute: Minute) -> Batch {
  if @beds.get(id) is some(bed) { bed.left_alone_since(date, minute) } else { never_reached }
}

// A reach in that batch or a later one has touched the bed, on any date.
spec fn Bed.has_reach_since(self, since: Batch) -> Bool {
  opaque
  any date: DateId {
    any batch in @reach_batches(date) { batch >= since }
  }
}

spec fn keeps_reach_batches(before: Director, after: Director) -> Bool {
  every id: BedId {
    every date: DateId {
      after.reach_batches(id, date) == before.reach_batches(id, date)
    }
  }
}

spec fn none_is_after(batches: [Batch], latest: Batch) -> Bool {
  opaque
  every batch in batches { batch <= latest }
}

// No reach has been reported since the current batch began.
spec fn Director.has_empty_batch(self) -> Bool {
  every _, bed in @beds { not bed.has_reach_since(@batch) }
}
