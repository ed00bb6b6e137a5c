// Lemmas about what a Director has left to do.

part of shade

proof fn idle_is_fully_seen(director: Director) {
  claim if director.in_progress.is_empty()
      and not director.has_waiting_bed(is_visible: true)
      and not director.has_waiting_bed(is_visible: false) {
    every _, bed in director.beds { bed.is_fully_seen() }
  }
}

proof fn most_urgent_is_next(director: Director, next: DatedNeed, is_visible: Bool) {
  require director.is_most_urgent(next, is_visible)
  require director.has_waiting_bed(is_visible: true) == is_visible
  claim director.is_next_in_line(next.date, next.need.minute)
}

proof fn oldest_is_next(director: Director, request: Request) {
  require director.is_next_in_line(request.date, request.minute)
  require every id: BedId {
    request.beds.has(id)
      == director.has(id, request.date, Mark { minute: request.minute, stage: :due })
  }

  claim every since: Batch {
    if director.visible_requests % 2 == 1 and director.has_backlog(since) {
      director.is_for_backlog(request, since)
    }
  }

  prove every since: Batch {
    if director.has_backlog(since) {
      director.has_waiting_bed(is_visible: true) and any dated: DatedNeed {
        director.needs(dated, is_visible: true) and dated.need.last_reach <= since
      }
    }
  } by {
    backlog_is_needed(director, since)
  }
}

proof fn backlog_is_needed(director: Director, since: Batch) {
  require director.has_backlog(since)
  claim director.has_waiting_bed(is_visible: true)
  claim any dated: DatedNeed {
    director.needs(dated, is_visible: true) and dated.need.last_reach <= since
  }

  prove every _, bed in director.beds {
    every date, study in bed.studies {
      every at, mark in study.timeline.marks {
        if mark.stage is :due {
          any need: Need {
            bed.needs(DatedNeed { date, need })
              and need.last_reach == study.timeline.last_reach(mark.minute)
          }
        }
      }
    }
  } by {
    timeline.due_is_needed(study.timeline, at)
  }
}

proof fn backlog_only_shrinks(before: Director, after: Director) {
  require keeps_last_reaches(before, after)
  require every id: BedId {
    after.beds.get(id)?.is_visible == before.beds.get(id)?.is_visible
  }

  require every id: BedId {
    every date: DateId {
      every mark: Mark {
        if mark.stage is :due and after.has(id, date, mark) { before.has(id, date, mark) }
      }
    }
  }

  claim gains_no_backlog(before, after)
}
