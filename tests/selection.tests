// The order of requests when a bed is selected. The coarse step is always an hour.

import /shade { BedId, DateId, Director, Reach, Request, Update }
import /timeline { Light, Minute, Totals }
import ./helpers { answer, herb, render, rose, settle }

const rose_refinement = "30 15 22 26 28 29"
const herb_refinement = "90 75 82 86 88 89"
const usual_refinement = "30 90 15 75 22 82 26 86 28 88 29 89"

fn garden(max_renders: Int = 1) -> Director { helpers.garden(121, [rose, herb], max_renders) }

fn light_on(bed: BedId, date: DateId, minute: Minute) -> Light {
  is_sunny = match (bed == herb, date) {
    (false, 0) => minute < 30
    (false, _) => true
    (true, 0) => minute < 90
    (true, _) => minute < 4
  }

  if is_sunny { :sun } else { :shade }
}

// 5:8 is minute 8 of date 5, and a minute alone is on date 0.
fn times(requests: [Request]) -> Text {
  requests.map(at => if at.date == 0 { "{at.minute}" } else { "{at.date}:{at.minute}" }).join(" ")
}

fn times_for(beds: [Int], requests: [Request]) -> Text {
  times(requests.filter(request => request.beds == beds))
}

fn is_empty(update: Update) -> Bool { update == Update { canceled: [], requests: [], totals: [] } }

test "with no selection, the beds are refined together" {
  var director = garden()
  expect times(settle(edit director, light_on)) == "0 60 120 {usual_refinement}"
}

test "the selected bed is resolved first, and the other shares its renders" {
  var director = garden()
  director.select_bed(herb)
  expect director.select_bed(7) fails :unknown_bed
  requests = settle(edit director, light_on)
  expect times(requests) == "0 60 120 {herb_refinement} {rose_refinement}"
  expect times_for([rose, herb], requests) == "0 60 120"
  expect times_for([herb], requests) == herb_refinement
  expect times_for([rose], requests) == rose_refinement
  expect director.totals(rose) == Totals { sunny: 30, shaded: 91, unresolved: 0 }
  expect director.totals(herb) == Totals { sunny: 90, shaded: 31, unresolved: 0 }

  for selects in [true, true, false, false] {
    if selects { director.select_bed(rose) } else { director.clear_selection() }
    expect is_empty(director.update()) and director.is_settled()
  }
}

test "selecting another bed replaces the selection" {
  var director = garden()
  director.select_bed(herb)
  expect times(render(edit director, light_on, updates: 5)) == "0 60 120 90 75"
  director.select_bed(rose)
  expect times(settle(edit director, light_on)) == "{rose_refinement} 82 86 88 89"
}

test "clearing the selection brings back the usual order" {
  var director = garden()
  director.select_bed(herb)
  expect times(render(edit director, light_on, updates: 5)) == "0 60 120 90 75"
  director.clear_selection()
  expect times(settle(edit director, light_on)) == "30 15 22 82 26 86 28 88 29 89"
}

test "the selected bed's other dates go before another bed's shown date" {
  var director = garden()
  director.add_date(5, day_length: 9, days: 30)
  director.select_bed(herb)
  requests = render(edit director, light_on, updates: 14)
  expect times(requests) == "0 60 120 {herb_refinement} 5:0 5:8 5:4 5:2 5:3"
  expect times_for([rose, herb], requests) == "0 60 120 5:0 5:8"
  expect director.season(herb) == Totals { sunny: 210, shaded: 181, unresolved: 0 }
  expect times(settle(edit director, light_on)) == rose_refinement
  expect director.season(rose) == Totals { sunny: 300, shaded: 91, unresolved: 0 }
}

test "another bed's render goes on when a bed is selected" {
  var director = garden()
  expect times(render(edit director, light_on, updates: 3)) == "0 60 120"
  running = director.update().requests
  expect times(running) == "30"
  director.select_bed(herb)
  expect is_empty(director.update())
  expect answer(edit director, light_on, running) == 1
  expect times(settle(edit director, light_on)) == "{herb_refinement} 15 22 26 28 29"
}

test "a new bed isn't selected because a removed one that had its number was" {
  var director = garden()
  director.select_bed(herb)
  expect times(render(edit director, light_on, updates: 3)) == "0 60 120"
  director.remove_bed(herb)
  director.add_bed(herb, is_visible: true)
  expect times_for([herb], render(edit director, light_on, updates: 3)) == "0 60 120"
  expect times(settle(edit director, light_on)) == usual_refinement
}

test "the places that the selected bed has no use for go to the others" {
  var director = garden(max_renders: 3)
  director.select_bed(herb)
  for expected in ["0 60 120", "90 30", "75 15"] {
    expect times(render(edit director, light_on)) == expected
  }
}

test "a selected bed that's hidden goes after the visible beds, and before the other hidden ones" {
  var director = garden()
  is_rose_visible = each(true, false)
  director.set_visible(rose, is_rose_visible)
  director.set_visible(herb, false)
  director.select_bed(herb)
  expect times(settle(edit director, light_on))
    == if is_rose_visible {
      "0 60 120 {rose_refinement} {herb_refinement}"
    } else {
      "0 60 120 {herb_refinement} {rose_refinement}"
    }
}

test "a hidden bed's render gives way to a visible bed, even if it's selected" {
  var director = garden()
  director.set_visible(herb, false)
  director.select_bed(herb)
  _ = render(edit director, light_on, updates: 9)
  running = director.update().requests
  expect times_for([herb], running) == "90"
  director.report_edit(Reach { bed: rose, first: 0, last: 0 })
  update = director.update()
  expect update.canceled == [running[0].id] and times_for([rose], update.requests) == "0"
}

// Each frame reaches the bed's last minute.
fn drag(edit director: Director, bed: Int, frames: Int) -> List<Request> {
  var requests = List<Request>()
  for _ in 0..frames {
    director.report_edit(Reach { bed, first: 120, last: 120 })
    requests.append(render(edit director, light_on))
  }

  requests
}

test "a drag over the selected bed doesn't stop another from being resolved" {
  var director = garden()
  director.select_bed(herb)
  _ = render(edit director, light_on, updates: 9)

  // The first frame could be a single edit, so the selected bed keeps its even request.
  expect times(drag(edit director, herb, frames: 2)) == "120 120"
  expect times(drag(edit director, herb, frames: 12)) == "30 120 15 120 22 120 26 120 28 120 29 120"

  expect director.totals(rose) == Totals { sunny: 30, shaded: 91, unresolved: 0 }
}

test "a drag over another bed doesn't slow the selected one" {
  var director = garden()
  director.select_bed(herb)
  expect times(drag(edit director, rose, frames: 9)) == "0 60 120 {herb_refinement}"
}

// The rose is waiting for minutes that no reach has covered, and the herb for its whole day again.
fn garden_with_edited_herb() -> Director {
  var director = garden()
  _ = render(edit director, light_on, updates: 3)
  director.report_edit(Reach { bed: herb, first: 0, last: 120 })
  director
}

test "one edit costs the selected bed no request" {
  var director = garden()
  selects_first = each(true, false)
  if selects_first { director.select_bed(herb) }
  _ = render(edit director, light_on, updates: 3)
  director.report_edit(Reach { bed: herb, first: 0, last: 120 })
  director.select_bed(herb)
  expect times(settle(edit director, light_on)) == "0 60 120 {herb_refinement} {rose_refinement}"
}

test "a drag that ended before the bed was selected costs it no request" {
  var director = garden_with_edited_herb()
  expect times(drag(edit director, herb, frames: 4)) == "30 0 15 60"
  director.select_bed(herb)
  expect times(settle(edit director, light_on)) == "120 {herb_refinement} 22 26 28 29"
}

test "a drag over another bed costs an edited selected bed no request" {
  var director = garden_with_edited_herb()
  director.select_bed(herb)
  expect times(drag(edit director, rose, frames: 9)) == "0 60 120 {herb_refinement}"
}

test "a second edit costs the selected bed one request, unless it's outside the day" {
  var director = garden_with_edited_herb()
  director.select_bed(herb)
  expect times(render(edit director, light_on, updates: 2)) == "0 60"
  director.report_edit(Reach { bed: herb, first: 121, last: 200 })
  expect times(render(edit director, light_on, updates: 2)) == "120 90"
  director.report_edit(Reach { bed: herb, first: 0, last: 0 })
  expect times(settle(edit director, light_on)) == "30 0 75 82 86 88 89 15 22 26 28 29"
}

test "a frame of a drag costs the selected bed one request, however many the update makes" {
  var director = garden(max_renders: 4)
  director.select_bed(herb)
  for date in 1..4 { director.add_date(date, day_length: 121, days: 1) }
  var frames = List<Text>()
  for _ in 0..3 {
    for date in 0..4 {
      director.report_edit_on(date, Reach { bed: herb, first: 0, last: 120 })
    }

    frames.push(times(render(edit director, light_on)))
  }

  expect frames == ["0 60 120 1:0", "0 30 60 120", "0 15 60 120"]
}

test "a drag can't take every render by changing the selection" {
  var director = garden()
  director.add_bed(3, is_visible: true)
  period = each(1, 2, 3, 4)
  for frame in 0..60 {
    bed = if frame / period % 2 == 0 { herb } else { 3 }
    director.clear_selection()
    director.report_edit(Reach { bed, first: 0, last: 120 })
    director.select_bed(bed)
    _ = render(edit director, light_on)
  }

  expect director.totals(rose) == Totals { sunny: 30, shaded: 91, unresolved: 0 }
}
