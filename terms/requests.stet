// Terms for which beds are waiting for a request, and which are waiting for a render.

part of shade

// A bed is waiting if it needs a sample, on any date, that no request has been made for.
spec fn Bed.is_waiting(self) -> Bool {
  any date: DateId {
    any mark: Mark { mark.stage is :due and @has(date, mark) }
  }
}

spec fn Director.has_waiting_bed(self, is_visible: Bool) -> Bool {
  opaque
  any _, bed in @beds { bed.is_visible == is_visible and bed.is_waiting() }
}

// One of the visible beds, or one of the hidden ones, is waiting to have that minute requested.
spec fn Director.is_due_for(self, date: DateId, minute: Minute, is_visible: Bool) -> Bool {
  any id, bed in @beds {
    bed.is_visible == is_visible and @has(id, date, Mark { minute, stage: :due })
  }
}

// What a bed has for as long as it's waiting for this request.
spec fn Request.mark(self) -> Mark { Mark { minute: @minute, stage: :asked(@id) } }

spec fn Request.will_answer(self, bed: BedId, date: DateId, mark: Mark) -> Bool {
  date == @date and mark.minute == @minute and mark.stage == :asked(@id) and @beds.has(bed)
}

// One of the request's beds can still count its sample.
spec fn Director.is_awaited(self, request: Request) -> Bool {
  opaque
  any id in request.beds { @has(id, request.date, request.mark()) }
}

// A visible bed can still count its sample.
spec fn Director.is_for_visible_bed(self, request: Request) -> Bool {
  opaque
  any id in request.beds {
    @beds.get(id)?.is_visible == true and @has(id, request.date, request.mark())
  }
}

// Whatever has newly been asked for has a request id that was never used before.
spec fn asks_only_anew(before: Director, after: Director) -> Bool {
  before.next_request <= after.next_request and every id: BedId {
    every date: DateId {
      every mark: Mark {
        if mark.stage is :asked(request) and after.has(id, date, mark) {
          before.has(id, date, mark) or request >= before.next_request
        }
      }
    }
  }
}

// Requests may have been made or withdrawn, but all that's known of each bed is as it was.
spec fn only_reschedules(before: Director, after: Director) -> Bool {
  keeps_resolved(before, after)
    and keeps_reach_batches(before, after)
    and asks_only_anew(before, after)
    and gains_no_sample(before, after)
    and gains_no_sample(after, before)
    and keeps_told_totals(before, after)
    and every id: BedId {
      after.beds.get(id)?.is_visible == before.beds.get(id)?.is_visible
    }
}

// No visible bed has lost a request, or has started to wait for one.
spec fn spares_visible_beds(before: Director, after: Director) -> Bool {
  (before.has_waiting_bed(is_visible: true) or not after.has_waiting_bed(is_visible: true))
    and every request: Request {
      if before.is_for_visible_bed(request) { after.is_for_visible_bed(request) }
    }
}

// The beds wait for the same minutes and the same renders as they did.
spec fn has_same_work(before: Director, after: Director) -> Bool {
  gains_no_backlog(before, after)
    and after.has_waiting_bed(is_visible: true) == before.has_waiting_bed(is_visible: true)
    and after.has_waiting_bed(is_visible: false) == before.has_waiting_bed(is_visible: false)
    and after.is_selected_bed_waiting(is_visible: true)
      == before.is_selected_bed_waiting(is_visible: true)
    and (every request: Request { after.is_awaited(request) == before.is_awaited(request) })
    and every request: Request {
      after.is_for_visible_bed(request) == before.is_for_visible_bed(request)
    }
}

// The requests in progress are the ones that were, less those canceled and plus those started.
spec fn accounts_for_requests(
  before: Director,
  after: Director,
  canceled: [RequestId],
  started: [Request],
) -> Bool {
  before.next_request <= after.next_request
    and (every request in started {
      after.in_progress.has(request) and before.next_request <= request.id < after.next_request
    })
    and (every request in before.in_progress {
      after.in_progress.has(request) or canceled.has(request.id)
    })
    and (every request in after.in_progress {
      (before.in_progress.has(request) or started.has(request)) and not canceled.has(request.id)
    })
    and every id in canceled { id < after.next_request }
}

// The list of requests has gained just those that were started, and none was canceled.
spec fn starts_only(before: Director, after: Director, was: [Request], now: [Request]) -> Bool {
  was.is_prefix_of(now)
    and after.in_progress == before.in_progress + now[was.size..]
    and every request in now[was.size..] { before.next_request <= request.id }
}

spec fn Director.awaits_every_render(self) -> Bool {
  every request in @in_progress { @is_awaited(request) }
}

// Every render that a visible bed was waiting for goes on.
spec fn keeps_visible_renders(before: Director, after: Director) -> Bool {
  every request in before.in_progress {
    if before.is_for_visible_bed(request) {
      after.in_progress.has(request) and after.is_for_visible_bed(request)
    }
  }
}

// A bed only loses its render if a visible bed was waiting, and no place is left free.
spec fn displaces_only_if_needed(before: Director, after: Director) -> Bool {
  every request in before.in_progress {
    if before.is_awaited(request) and not after.in_progress.has(request) {
      before.has_waiting_bed(is_visible: true) and after.in_progress.size == after.max_renders
    }
  }
}

// A visible bed only waits if every render is at work for a visible bed.
spec fn Director.puts_visible_beds_first(self) -> Bool {
  not @has_waiting_bed(is_visible: true)
    or (@in_progress.size == @max_renders
      and every request in @in_progress { @is_for_visible_bed(request) })
}
