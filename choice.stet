// Chooses the date and the minute of the next request. NOTES.md gives the order.

part of shade

// A drag makes the same coarse times due on each frame, and they could take every render. So every
// second request for the visible beds goes to the minute that has been left alone longest.
fn Director.priority(self, is_visible: Bool) -> Priority {
  claim (result is :oldest_first) == (is_visible and @is_oldest_turn())

  next_is_even = @visible_requests % 2 != 0
  if is_visible and next_is_even { :oldest_first } else { :coarse_first }
}

fn Director.most_urgent_need(edit self, is_visible: Bool) -> DatedNeed? {
  claim identical(self, Director { ..old self, memo: @memo })
  claim has_same_work(old self, self)
  claim (result is not none) == @has_waiting_bed(is_visible)
  claim if result is some(next) { @is_due_for(next.date, next.need.minute, is_visible) }
  claim if result is some(next) { @is_most_urgent(next, is_visible) }

  priority = @priority(is_visible)
  var best: DatedNeed? = none
  for date, _ in @dates {
    // No date that has been looked at has a more urgent need than the best so far.
    invariant every other: DatedNeed {
      if not _rest.has(other.date) and (old self).needs(other, is_visible) {
        best is some(need) and not other.goes_before(need, priority, @shown)
      }
    }

    // And that one is a real bed's.
    invariant if best is some(need) { (old self).needs(need, is_visible) }

    need = @memo.head(Queue { date, is_visible, priority }, @beds) else continue
    dated = DatedNeed { date, need }
    if dated.outranks(best, priority, @shown) { best = dated }
  }

  proof waiting_is_needing(self, is_visible)
  prove every need: DatedNeed {
    @needs(need, is_visible) == (old self).needs(need, is_visible)
  }

  proof bookkeeping_changes_no_work(old self, self)
  best
}

fn Director.selected_need(self, is_visible: Bool) -> DatedNeed? {
  claim (result is not none) == @is_selected_bed_waiting(is_visible)
  claim if result is some(next) { @is_due_for(next.date, next.need.minute, is_visible) }
  claim if result is some(next) { @is_most_urgent_on_selected_bed(next, is_visible) }

  bed = @beds[try @selected]
  if bed.is_visible != is_visible { return none }
  bed.most_urgent_need(@priority(is_visible), @shown)
}

// What to request next, and how that was decided.
data Choice { date: DateId, minute: Minute, outcome: Outcome }

fn Choice.new(next: DatedNeed, outcome: Outcome) -> Choice {
  Choice { date: next.date, minute: next.need.minute, outcome }
}

// `usual` is what would be next with no selection. The selected bed goes before it, unless that's
// the oldest minute's turn and a drag over the selected bed could otherwise take every render.
fn Director.choose(self, usual: DatedNeed, is_visible: Bool) -> Choice {
  proved require is_visible == @has_waiting_bed(is_visible: true)
  proved require @is_most_urgent(usual, is_visible)
    and @is_due_for(usual.date, usual.need.minute, is_visible)
  claim @is_next_in_line(result.date, result.minute)
  claim @is_due_for(result.date, result.minute, is_visible)
  claim @lead.after(result.outcome, @batch) == @next_lead(is_visible)

  next = @selected_need(is_visible) else usual
  proof contest_is_decided(self, usual, next, is_visible)
  if @priority(is_visible) is :coarse_first { return Choice(next, :usual_turn) }
  if next.need.left_alone_since <= usual.need.left_alone_since { return Choice(next, :uncontested) }
  if @is_selected_bed_dragged() { return Choice(usual, :selected_bed_gives_way) }
  Choice(next, :selected_bed_leads)
}
