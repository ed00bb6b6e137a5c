// The terms that the claims in shade.stet use.

part of shade

spec fn Director.has(self, id: BedId, mark: Mark) -> Bool {
  @beds.get(id) is some(bed) and bed.timeline.has(mark)
}

spec fn Director.has_sample(self, id: BedId, minute: Minute) -> Bool {
  @has(id, Mark { minute, stage: :seen(:sun) }) or @has(id, Mark { minute, stage: :seen(:shade) })
}

spec fn Director.counts_as(self, id: BedId, minute: Minute, light: Light) -> Bool {
  opaque
  @beds.get(id) is some(bed) and bed.timeline.counts_as(minute, light)
}

spec fn Director.has_totals(self, id: BedId, totals: Totals) -> Bool {
  @beds.get(id) is some(bed)
    and bed.timeline.has_totals(totals)
    and totals.sunny + totals.shaded + totals.unresolved == @day.length
}

spec fn Director.last_reported(self, id: BedId) -> Totals? {
  if @beds.get(id) is some(bed) { bed.reported } else { none }
}

// The bed's true totals are among those sent, or else are the last ones that were.
spec fn has_told(before: Director, after: Director, sent: [BedTotals], id: BedId) -> Bool {
  after.last_reported(id) is some(totals)
    and after.has_totals(id, totals)
    and (before.last_reported(id) == totals or sent.has(BedTotals { bed: id, totals }))
}

spec fn changes_only(before: Director, after: Director, bed: BedId) -> Bool {
  every other: BedId {
    other == bed or after.beds.get(other) == before.beds.get(other)
  }
}

// Whatever has newly been asked for has a request id that was never used before.
spec fn asks_only_anew(before: Director, after: Director) -> Bool {
  before.next_request <= after.next_request and every id: BedId {
    every mark: Mark {
      if mark.stage is :asked(request) and after.has(id, mark) {
        before.has(id, mark) or request >= before.next_request
      }
    }
  }
}

spec fn gains_no_sample(before: Director, after: Director) -> Bool {
  every id: BedId {
    every mark: Mark {
      if mark.stage is :seen(_) and after.has(id, mark) { before.has(id, mark) }
    }
  }
}

// Every minute that was resolved still is, and in the same light.
spec fn keeps_resolved(before: Director, after: Director) -> Bool {
  every id: BedId {
    every minute: Minute {
      every light: Light {
        if before.counts_as(id, minute, light) { after.counts_as(id, minute, light) }
      }
    }
  }
}

spec fn Director.last_reach(self, id: BedId, minute: Minute) -> Batch {
  if @beds.get(id) is some(bed) { bed.timeline.last_reach(minute) } else { never_reached }
}

spec fn Director.last_reaches(self, id: BedId) -> [Batch] {
  if @beds.get(id) is some(bed) { bed.timeline.last_reaches } else { [] }
}

spec fn keeps_last_reaches(before: Director, after: Director) -> Bool {
  every id: BedId { after.last_reaches(id) == before.last_reaches(id) }
}

spec fn none_is_after(batches: [Batch], latest: Batch) -> Bool {
  opaque
  every batch in batches { batch <= latest }
}

// Requests may have been made or withdrawn, but all that's known of each bed is as it was.
spec fn only_reschedules(before: Director, after: Director) -> Bool {
  keeps_resolved(before, after)
    and keeps_last_reaches(before, after)
    and asks_only_anew(before, after)
    and gains_no_sample(before, after)
    and gains_no_sample(after, before)
    and every id: BedId {
      after.last_reported(id) == before.last_reported(id)
        and after.beds.get(id)?.is_visible == before.beds.get(id)?.is_visible
    }
}

// A bed is waiting if it needs a sample that no request has been made for.
spec fn Director.has_waiting_bed(self, is_visible: Bool) -> Bool {
  any _, bed in @beds {
    bed.is_visible == is_visible and any mark in bed.timeline.marks { mark.stage is :due }
  }
}

spec fn Director.is_awaited(self, request: Request) -> Bool {
  any id in request.beds {
    @has(id, Mark { minute: request.minute, stage: :asked(request.id) })
  }
}

spec fn Director.is_for_visible_bed(self, request: Request) -> Bool {
  any id in request.beds {
    @beds.get(id) is some(bed)
      and bed.is_visible
      and bed.timeline.has(Mark { minute: request.minute, stage: :asked(request.id) })
  }
}

spec fn Director.is_due_for(self, minute: Minute, is_visible: Bool) -> Bool {
  any _, bed in @beds {
    bed.is_visible == is_visible and bed.timeline.has(Mark { minute, stage: :due })
  }
}

// A visible bed is waiting for a minute that has been left alone since this batch, or longer.
spec fn Director.has_backlog(self, since: Batch) -> Bool {
  opaque
  any _, bed in @beds {
    bed.is_visible and any mark in bed.timeline.marks {
      mark.stage is :due and bed.timeline.last_reach(mark.minute) <= since
    }
  }
}

// The request is for a visible bed on which its minute has been left alone for that long.
spec fn Director.is_for_backlog(self, request: Request, since: Batch) -> Bool {
  opaque
  any id in request.beds {
    @beds.get(id)?.is_visible == true and @last_reach(id, request.minute) <= since
  }
}

spec fn gains_no_backlog(before: Director, after: Director) -> Bool {
  every since: Batch {
    if after.has_backlog(since) { before.has_backlog(since) }
  }
}

// Whatever a visible bed still waits for, one of the requests is for a minute at least as old.
spec fn serves_backlog(before: Director, after: Director, requests: [Request]) -> Bool {
  every since: Batch {
    if after.has_backlog(since) {
      any request in requests { before.is_for_backlog(request, since) }
    }
  }
}

// No visible bed has lost a request, or has started to wait for one.
spec fn spares_visible_beds(before: Director, after: Director) -> Bool {
  (before.has_waiting_bed(is_visible: true) or not after.has_waiting_bed(is_visible: true))
    and every request: Request {
      if before.is_for_visible_bed(request) { after.is_for_visible_bed(request) }
    }
}

spec fn reports(request: Request, lights: [Light], bed: BedId, light: Light) -> Bool {
  any index, id in request.beds { id == bed and lights.get(index) == light }
}

spec fn Request.will_answer(self, bed: BedId, mark: Mark) -> Bool {
  mark.minute == @minute and mark.stage == :asked(@id) and @beds.has(bed)
}

spec fn Reach.touches(self, bed: BedId, minute: Int) -> Bool {
  bed == @bed and @first <= minute <= @last
}

spec fn Director.needs(self, need: Need, is_visible: Bool) -> Bool {
  opaque
  any _, bed in @beds { bed.is_visible == is_visible and bed.timeline.needs(need) }
}

// One of the visible beds, or one of the hidden ones, needs this, and none has a more urgent need.
spec fn Director.is_most_urgent(self, need: Need, is_visible: Bool) -> Bool {
  opaque
  @needs(need, is_visible) and every other: Need {
    if @needs(other, is_visible) { not other.goes_before(need, @priority(is_visible)) }
  }
}

// The hidden beds only get a turn when no visible one is waiting.
spec fn Director.is_next_in_line(self, minute: Minute) -> Bool {
  opaque
  any need: Need {
    need.minute == minute and @is_most_urgent(need, is_visible: @has_waiting_bed(is_visible: true))
  }
}
