// Terms for what's known of each minute. Most are built on `has`, which says that a bed has a mark
// on a date, so that its minute is due, has been asked for or has been seen.

part of shade

spec fn Bed.has(self, date: DateId, mark: Mark) -> Bool {
  opaque
  @timelines.get(date) is some(timeline) and timeline.has(mark)
}

spec fn Director.has(self, id: BedId, date: DateId, mark: Mark) -> Bool {
  opaque
  @beds.get(id) is some(bed) and bed.has(date, mark)
}

spec fn is_gained(before: Director, after: Director, id: BedId, date: DateId, mark: Mark) -> Bool {
  after.has(id, date, mark) and not before.has(id, date, mark)
}

spec fn Director.has_sample(self, id: BedId, date: DateId, minute: Minute) -> Bool {
  @has(id, date, Mark { minute, stage: :seen(:sun) })
    or @has(id, date, Mark { minute, stage: :seen(:shade) })
}

// The minute was seen in that light, or lies between two samples that were.
spec fn Bed.counts_as(self, date: DateId, minute: Minute, light: Light) -> Bool {
  opaque
  @timelines.get(date) is some(timeline) and timeline.counts_as(minute, light)
}

spec fn Director.counts_as(self, id: BedId, date: DateId, minute: Minute, light: Light) -> Bool {
  @beds.get(id) is some(bed) and bed.counts_as(date, minute, light)
}

spec fn Director.is_resolved(self, id: BedId, date: DateId, minute: Minute) -> Bool {
  @counts_as(id, date, minute, :sun) or @counts_as(id, date, minute, :shade)
}

spec fn Bed.is_fully_seen(self) -> Bool {
  every _, timeline in @timelines { timeline.is_fully_seen() }
}

// `lights` gives that light for the bed, which is one of the request's.
spec fn reports(request: Request, lights: [Light], bed: BedId, light: Light) -> Bool {
  any index, id in request.beds { id == bed and lights.get(index) == light }
}

// One mark has gone from one stage to another, and the rest are as they were.
spec fn restages(
  before: Bed,
  after: Bed,
  on: DateId,
  minute: Minute,
  was: Stage,
  now: Stage,
) -> Bool {
  every date: DateId {
    every mark: Mark {
      after.has(date, mark)
        == if date == on and mark.minute == minute and (mark.stage == was or mark.stage == now) {
          mark.stage == now
        } else {
          before.has(date, mark)
        }
    }
  }
}

// Only the marks have changed, and each minute that was resolved still is, in the same light.
spec fn knows_as_much(before: Bed, after: Bed) -> Bool {
  identical(after, Bed { ..before, timelines: after.timelines })
    and (every date: DateId { after.day(date) == before.day(date) })
    and (every date: DateId { after.reach_batches(date) == before.reach_batches(date) })
    and every date: DateId {
      every minute: Minute {
        every light: Light {
          if before.counts_as(date, minute, light) { after.counts_as(date, minute, light) }
        }
      }
    }
}

spec fn gains_no_sample(before: Director, after: Director) -> Bool {
  every id: BedId {
    every date: DateId {
      every mark: Mark {
        if mark.stage is :seen(_) and after.has(id, date, mark) { before.has(id, date, mark) }
      }
    }
  }
}

// Every minute that was resolved still is, and in the same light.
spec fn keeps_resolved(before: Director, after: Director) -> Bool {
  every id: BedId {
    every date: DateId {
      every minute: Minute {
        every light: Light {
          if before.counts_as(id, date, minute, light) { after.counts_as(id, date, minute, light) }
        }
      }
    }
  }
}
