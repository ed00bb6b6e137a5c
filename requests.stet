// Starts and cancels an update's requests.

part of shade

// A request goes on for as long as any of its beds can still count its sample.
fn Director.cancel_useless_requests(edit self) -> List<RequestId> {
  claim every request in @in_progress { @is_awaited(request) }
  claim every request in old @in_progress {
    if (old self).is_awaited(request) { @in_progress.has(request) }
  }

  canceled = @in_progress.filter(request => not @is_useful(request)).map(request => request.id)
  prove every request in @in_progress { canceled.has(request.id) == not @is_awaited(request) }
  @in_progress.retain(request => not canceled.has(request.id))
  prove every request: Request { @is_awaited(request) == (old self).is_awaited(request) }
  proof answers_are_awaited(old self)
  canceled
}

// Makes requests for the visible beds until none is waiting, or every render is at work for one.
// Renders that only hidden beds need give way, and are added to `canceled`.
fn Director.request_for_visible_beds(edit self, edit canceled: List<RequestId>) -> List<Request> {
  proved require @awaits_every_render() and @has_empty_batch()
  proved require accounts_for_requests(self, self, canceled, [])
  claim accounts_for_requests(old self, self, canceled, result)
  claim every id in old canceled { canceled.has(id) }
  claim @awaits_every_render() and @puts_visible_beds_first()
  claim keeps_visible_renders(old self, self) and displaces_only_if_needed(old self, self)
  claim @visible_requests == old @visible_requests + result.size
  claim honors_turns(old self, self, result) and honors_selection(old self, self, result)

  var requests = List<Request>()
  while @most_urgent_need(is_visible: true) is some(usual) {
    // The new requests are last in the list, and never give way, so the places run out.
    decreases @max_renders - requests.size
    invariant requests.size <= @in_progress.size
    invariant every at in @in_progress.size - requests.size..@in_progress.size {
      @is_for_visible_bed(@in_progress[at])
    }

    invariant every request in requests { @is_for_visible_bed(request) }
    invariant accounts_for_requests(old self, self, canceled, requests)
    invariant every id in old canceled { canceled.has(id) }
    invariant only_reschedules(old self, self) and keeps_told_seasons(old self, self)
    invariant keeps_visible_renders(old self, self) and displaces_only_if_needed(old self, self)
    invariant if @has_waiting_bed(is_visible: true) { (old self).has_waiting_bed(is_visible: true) }
    invariant @visible_requests == old @visible_requests + requests.size

    // The turns hold over the update as a whole, and not just for each request.
    invariant honors_turns(old self, self, requests)

    // A lead that begins here has no reach in it yet, so no drag can start within an update.
    invariant keeps_or_resets_lead(old self, self)

    if @in_progress.size == @max_renders {
      // The newest request has the least work to lose.
      at = @in_progress.find_last_where(request => not @serves_visible_bed(request)) else break
      canceled.push(@withdraw_request(at))
    }

    proof update_starts_no_drag(old self, self)
    spec before = self
    request = @start_request(@choose(usual, is_visible: true), is_visible: true)
    proof turn_is_honored(old self, before, self, requests, request)
    requests.push(request)
  }

  requests
}

// Gives the hidden beds the places that are left, and adds their requests to the list.
fn Director.request_for_hidden_beds(edit self, edit requests: List<Request>) {
  proved require @awaits_every_render() and @puts_visible_beds_first()
  claim starts_only(old self, self, old requests, requests)
  claim @awaits_every_render() and keeps_visible_renders(old self, self)
  claim gains_no_backlog(old self, self)
  claim if @has_waiting_bed(is_visible: false) { @in_progress.size == @max_renders }

  // No place is free while a visible bed waits, so a hidden bed can't take one from it.
  claim if old @in_progress.size == @max_renders {
    identical(self, old self) and requests == old requests
  } else {
    not @has_waiting_bed(is_visible: true)
  }

  while @in_progress.size < @max_renders {
    usual = @most_urgent_need(is_visible: false) else break
    requests.push(@start_request(@choose(usual, is_visible: false), is_visible: false))
  }
}

fn Director.is_useful(self, request: Request) -> Bool {
  claim result == @is_awaited(request)

  request.beds.any(id => @beds.get(id) is some(bed) and bed.awaits(request))
}

fn Director.serves_visible_bed(self, request: Request) -> Bool {
  claim result == @is_for_visible_bed(request)

  request.beds.any(id => @beds.get(id) is some(bed) and bed.is_visible and bed.awaits(request))
}

// `is_visible` says which beds the minute was chosen for. Any bed that needs it on that date
// shares the render.
fn Director.start_request(edit self, choice: Choice, is_visible: Bool) -> Request {
  // **The most urgent minute is asked for first,** and the selected bed's before the others'.
  proved require @is_next_in_line(choice.date, choice.minute)
  proved require @lead.after(choice.outcome, @batch) == @next_lead(is_visible)
  proved require is_visible == @has_waiting_bed(is_visible: true)
    and @is_due_for(choice.date, choice.minute, is_visible)
  proved require @in_progress.size < @max_renders
  claim result.id == old @next_request
    and result.date == choice.date
    and result.minute == choice.minute
  claim @next_request == old @next_request + 1
  claim @visible_requests == old @visible_requests + if is_visible { 1 } else { 0 }
  claim @in_progress == old @in_progress + [result]
  claim spares_visible_beds(old self, self)
  claim if (old self).is_due_for(result.date, result.minute, is_visible: true) {
    @is_for_visible_bed(result)
  }

  claim every bed: BedId {
    result.beds.has(bed)
      == (old self).has(bed, result.date, Mark { minute: result.minute, stage: :due })
  }

  claim gains_no_backlog(old self, self)
  claim if is_visible and (old self).is_oldest_turn() {
    uses_lead(old self, self) or (old self).is_for_oldest_minute(result)
  } else {
    @lead == old @lead
  }

  claim if @is_selected_bed_waiting(is_visible: true) {
    is_visible and (old self).is_selected_bed_waiting(is_visible: true)
  }

  claim if (old self).is_selected_bed_waiting(is_visible: true) and not (old self).is_dragged() {
    @is_for_selected_bed(result)
  }

  claim @lead == (old self).next_lead(is_visible) and keeps_or_resets_lead(old self, self)
  claim @is_awaited(result)
  claim every request: Request {
    if (old self).is_awaited(request) { @is_awaited(request) }
  }

  Choice { date, minute, outcome } = choice
  id = @next_request
  @next_request += 1
  if is_visible { @visible_requests += 1 }
  @lead = @lead.after(outcome, @batch)
  @memo.forget_date(date)

  prove @dates.has(date)
  var beds = List<BedId>()
  for bed_id, edit bed in @beds {
    invariant every other, now in @beds {
      (old @beds).get(other) is some(was) and knows_as_much(was, now)
    }

    invariant every other: BedId {
      beds.has(other)
        == (not _rest.has(other) and (old self).has(other, date, Mark { minute, stage: :due }))
    }

    invariant every other: BedId {
      every on: DateId {
        every mark: Mark {
          @has(other, on, mark)
            == if beds.has(other)
                and on == date
                and mark.minute == minute
                and (mark.stage is :due or mark.stage == :asked(id)) {
                  mark.stage == :asked(id)
                } else {
                  (old self).has(other, on, mark)
                }
        }
      }
    }

    invariant differ_only_on(old @beds, @beds, date)

    if bed.ask(date, minute, id) { beds.push(bed_id) }
  }

  proof memo_stays_true(old self, @memo, @beds, @dates, date)
  request = Request { id, minute, beds, date }
  @in_progress.push(request)
  prove every other in request.beds { @has(other, date, request.mark()) }
  prove every other, _ in old @beds {
    if (old self).has(other, date, Mark { minute, stage: :due }) { request.beds.has(other) }
  }

  proof oldest_is_next(old self, request)
  proof selected_is_next(old self, date, minute)
  proof backlog_only_shrinks(old self, self)
  proof renders_stay_awaited(old self, self)
  request
}

fn Director.withdraw_request(edit self, at: Size) -> RequestId {
  proved require at < @in_progress.size and not @is_for_visible_bed(@in_progress[at])
  claim result == old @in_progress[at].id
  claim gains_no_backlog(old self, self)
  claim @next_request == old @next_request
  claim @is_selected_bed_waiting(is_visible: true)
    == (old self).is_selected_bed_waiting(is_visible: true)
  claim @in_progress == old @in_progress[..at] + old @in_progress[at + 1..]
  claim every date: DateId {
    every minute: Minute {
      if (old self).is_due_for(date, minute, is_visible: true) {
        @is_due_for(date, minute, is_visible: true)
      }
    }
  }

  claim every need: DatedNeed {
    if (old self).is_most_urgent(need, is_visible: true) { @is_most_urgent(need, is_visible: true) }
  }

  claim spares_visible_beds(old self, self)
  claim if (old self).has_waiting_bed(is_visible: true) { @has_waiting_bed(is_visible: true) }
  claim every request in @in_progress {
    if (old self).is_awaited(request) { @is_awaited(request) }
  }

  request = @in_progress.remove(at)
  @memo.forget_date(request.date)
  for index, bed_id in request.beds {
    invariant every done in request.beds[..index] { not @has(done, request.date, request.mark()) }

    invariant every id: BedId {
      every date: DateId {
        every mark: Mark {
          if mark.stage is not :due { not is_gained(old self, self, id, date, mark) }
        }
      }
    }

    invariant every id: BedId {
      every date: DateId {
        every mark: Mark {
          if mark != request.mark() { not is_gained(self, old self, id, date, mark) }
        }
      }
    }

    invariant every id: BedId { @beds.get(id)?.is_visible == (old @beds).get(id)?.is_visible }
    invariant every id, bed in @beds {
      if bed.is_visible { identical(bed, (old @beds)[id]) }
    }

    invariant differ_only_on(old @beds, @beds, request.date)

    edit bed = @beds.get(bed_id) else continue
    bed.withdraw(request)
  }

  proof memo_stays_true(old self, @memo, @beds, @dates, request.date)
  request.id
}
