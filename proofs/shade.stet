// Lemmas about what a Director has left to do.

part of shade

proof fn idle_is_fully_seen(director: Director) {
  claim if director.in_progress.is_empty()
      and not director.has_waiting_bed(is_visible: true)
      and not director.has_waiting_bed(is_visible: false) {
    every _, bed in director.beds { bed.timeline.is_fully_seen() }
  }
}

proof fn most_urgent_is_next(director: Director, need: Need, is_visible: Bool) {
  require director.is_most_urgent(need, is_visible)
  require director.has_waiting_bed(is_visible: true) == is_visible
  claim director.is_next_in_line(need.minute)
}
