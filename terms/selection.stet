// Terms for when the selected bed goes first, and when a drag over it makes it give way.

part of shade

spec fn Director.selected_bed_needs(self, need: DatedNeed, is_visible: Bool) -> Bool {
  @selected is some(id)
    and @beds.get(id) is some(bed)
    and bed.is_visible == is_visible
    and bed.needs(need)
}

spec fn Director.is_selected_bed_waiting(self, is_visible: Bool) -> Bool {
  opaque
  @selected is some(id)
    and @beds.get(id) is some(bed)
    and bed.is_visible == is_visible
    and bed.is_waiting()
}

spec fn Director.is_for_selected_bed(self, request: Request) -> Bool {
  @selected is some(id) and request.beds.has(id)
}

spec fn Director.is_most_urgent_on_selected_bed(self, need: DatedNeed, is_visible: Bool) -> Bool {
  opaque
  @selected_bed_needs(need, is_visible) and every other: DatedNeed {
    if @selected_bed_needs(other, is_visible) {
      not other.goes_before(need, @priority(is_visible), @shown)
    }
  }
}

// It's the oldest minute's turn, and the selected bed can only take it by passing over another
// visible bed's older minute. Its Outcome is then to lead, or to give way.
spec fn Director.is_contested(self) -> Bool {
  opaque
  @is_oldest_turn() and @is_selected_bed_waiting(is_visible: true) and any older: DatedNeed {
    @needs(older, is_visible: true) and every own: DatedNeed {
      if @selected_bed_needs(own, is_visible: true) {
        older.need.left_alone_since < own.need.left_alone_since
      }
    }
  }
}

// The selected bed has been reached since the lead began.
spec fn Director.is_dragged(self) -> Bool {
  @selected is some(id)
    and @lead is :since(began)
    and @beds.get(id) is some(bed)
    and bed.has_reach_since(began)
}

// A visible bed was selected and wasn't being dragged over, so it was free to pass over older
// minutes. It has begun a lead, or kept the same one.
spec fn uses_lead(before: Director, after: Director) -> Bool {
  before.selected is some(id)
    and before.beds.get(id)?.is_visible == true
    and not before.is_dragged()
    and after.lead == if before.lead is :absent { Lead.since(after.batch) } else { before.lead }
}

// What the lead has to be after the next request. Only the oldest minute's turn changes it.
spec fn Director.next_lead(self, is_visible: Bool) -> Lead {
  if not is_visible or not @is_oldest_turn() { return @lead }
  if not @is_contested() { return :absent }
  if not @is_dragged() and @lead is :since(_) { @lead } else { :since(@batch) }
}

// The lead is as it was, has ended, or has only just begun.
spec fn keeps_or_resets_lead(before: Director, after: Director) -> Bool {
  after.lead == before.lead or after.lead is :absent or after.lead == :since(after.batch)
}

// The hidden beds only get a turn when no visible one is waiting. In each group the selected bed
// goes first, unless it's being dragged over and the request is contested.
spec fn Director.is_next_in_line(self, date: DateId, minute: Minute) -> Bool {
  opaque
  any next: DatedNeed {
    next.date == date
      and next.need.minute == minute
      and @goes_next(next, is_visible: @has_waiting_bed(is_visible: true))
  }
}

spec fn Director.goes_next(self, need: DatedNeed, is_visible: Bool) -> Bool {
  if @is_selected_bed_waiting(is_visible) and not (@is_contested() and @is_dragged()) {
    @is_most_urgent_on_selected_bed(need, is_visible)
  } else {
    @is_most_urgent(need, is_visible)
  }
}

// If one of the requests had the oldest minute's turn, then the backlog was served or the selected
// bed used its lead. Nothing else changes the lead.
spec fn honors_turns(before: Director, after: Director, requests: [Request]) -> Bool {
  if passes_oldest_turn(before, after) {
    serves_backlog(before, after, requests) or uses_lead(before, after)
  } else {
    after.lead == before.lead
  }
}

// A visible selected bed that's still waiting shares every request, unless it was dragged over.
spec fn honors_selection(before: Director, after: Director, requests: [Request]) -> Bool {
  if after.is_selected_bed_waiting(is_visible: true) and not before.is_dragged() {
    every request in requests { after.is_for_selected_bed(request) }
  } else {
    true
  }
}
