// The selected bed goes first, even on the oldest minute's turn. If nothing else were done, a drag
// over it would take every render. The lead is how a drag is told apart from a single edit.

part of shade

// The selection has a lead while it's taking the oldest minute's turns from other beds' older
// minutes. The lead isn't any one bed's, or a drag could hide behind a change of selection.
type Lead =
  | absent
  // A reach on the selected bed, in this batch or a later one, means that it's being dragged over.
  | since(Batch)

// The four ways in which a request can be chosen.
type Outcome =
  // It isn't the oldest minute's turn, so it doesn't matter how long any minute has waited.
  | usual_turn
  // It is, but the selected bed's own minute is the oldest, or no selected bed is waiting.
  | uncontested
  // Another bed's minute is older, but the selected bed takes the request.
  | selected_bed_leads
  // The selected bed is being dragged over, so the older minute takes it.
  | selected_bed_gives_way

// `batch` is the one that the next reach will be in.
fn Lead.after(self, outcome: Outcome, batch: Batch) -> Lead {
  match outcome {
    :usual_turn => self
    :uncontested => :absent
    :selected_bed_leads => if self is :absent { :since(batch) } else { self }
    // The lead begins again, so the reaches so far can't cost the bed a second request.
    :selected_bed_gives_way => :since(batch)
  }
}

// One edit only gives the selected bed so much work. It takes a drag to keep the others waiting.
fn Director.is_selected_bed_dragged(self) -> Bool {
  claim result == @is_dragged()

  @selected is some(id) and @lead is :since(batch) and @beds[id].is_reached_since(batch)
}
