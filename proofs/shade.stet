// A lemma about a Director that has nothing left to do.

part of shade

proof fn idle_is_fully_seen(director: Director) {
  claim if director.in_progress.is_empty()
      and not director.has_waiting_bed(is_visible: true)
      and not director.has_waiting_bed(is_visible: false) {
    every _, bed in director.beds { bed.timeline.is_fully_seen() }
  }
}
