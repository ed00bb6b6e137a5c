// Terms for which minute is the most urgent, with no selection, and for the older minutes that a
// drag mustn't keep waiting.

part of shade

// The next request for a visible bed is the oldest minute's turn. That's every second one.
spec fn Director.is_oldest_turn(self) -> Bool { (@visible_requests + 1) % 2 == 0 }

spec fn Director.oldest_turns_so_far(self) -> Int { @visible_requests / 2 }

// At least one of the requests in between was made on the oldest minute's turn.
spec fn passes_oldest_turn(before: Director, after: Director) -> Bool {
  after.oldest_turns_so_far() > before.oldest_turns_so_far()
}

spec fn DatedNeed.goes_before(self, other: DatedNeed, priority: Priority, shown: DateId) -> Bool {
  if priority is :oldest_first and @need.left_alone_since != other.need.left_alone_since {
    @need.left_alone_since < other.need.left_alone_since
  } else if @tier(shown) != other.tier(shown) {
    @tier(shown) < other.tier(shown)
  } else if @need.gap != other.need.gap {
    @need.gap > other.need.gap
  } else if @date != other.date {
    @date < other.date
  } else {
    @need.minute < other.need.minute
  }
}

// The usual order has four parts. In those of the coarse times, every gap is 0.
spec fn DatedNeed.tier(self, shown: DateId) -> Int {
  match (@date == shown, @need.is_coarse) {
    (true, true) => 1
    (true, false) => 2
    (false, true) => 3
    (false, false) => 4
  }
}

spec fn Bed.needs(self, dated: DatedNeed) -> Bool {
  opaque
  @timelines.get(dated.date) is some(timeline) and timeline.needs(dated.need)
}

spec fn Director.needs(self, need: DatedNeed, is_visible: Bool) -> Bool {
  opaque
  any _, bed in @beds { bed.is_visible == is_visible and bed.needs(need) }
}

// One of the visible beds, or one of the hidden ones, needs this, and none has a more urgent need.
spec fn Director.is_most_urgent(self, need: DatedNeed, is_visible: Bool) -> Bool {
  opaque
  @needs(need, is_visible) and every other: DatedNeed {
    if @needs(other, is_visible) { not other.goes_before(need, @priority(is_visible), @shown) }
  }
}

// A visible bed is waiting for a minute that has been left alone since this batch, or longer.
spec fn Director.has_backlog(self, since: Batch) -> Bool {
  opaque
  any _, bed in @beds {
    bed.is_visible and any date: DateId {
      any mark: Mark {
        mark.stage is :due
          and bed.has(date, mark)
          and bed.left_alone_since(date, mark.minute) <= since
      }
    }
  }
}

// The request is for a visible bed on which its minute has been left alone for that long.
spec fn Director.is_for_backlog(self, request: Request, since: Batch) -> Bool {
  opaque
  any id in request.beds {
    @beds.get(id)?.is_visible == true
      and @left_alone_since(id, request.date, request.minute) <= since
  }
}

// No visible bed is waiting for a minute that's older than the request's.
spec fn Director.is_for_oldest_minute(self, request: Request) -> Bool {
  every since: Batch {
    if @has_backlog(since) { @is_for_backlog(request, since) }
  }
}

spec fn gains_no_backlog(before: Director, after: Director) -> Bool {
  every since: Batch {
    if after.has_backlog(since) { before.has_backlog(since) }
  }
}

// Whatever a visible bed still waits for, one of the requests is for a minute at least as old.
spec fn serves_backlog(before: Director, after: Director, requests: [Request]) -> Bool {
  every since: Batch {
    if after.has_backlog(since) {
      any request in requests { before.is_for_backlog(request, since) }
    }
  }
}
