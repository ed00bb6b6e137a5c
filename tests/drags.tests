// The order of requests while the designer drags something. The coarse step is always an hour.

import /shade { BedId, DateId, Director, Reach }
import /timeline { Light, Minute, Totals }
import ./helpers { garden, herb, minutes, render, rose, settle }

fn light_on(bed: BedId, _date: DateId, minute: Minute) -> Light {
  if bed == herb and minute >= 400 { :shade } else { :sun }
}

// Each frame reaches the rose's first two hours. Returns the minutes that were asked for.
fn drag(edit director: Director, frames: Int) -> List<Minute> {
  var asked = List<Minute>()
  for _ in 0..frames {
    director.report_edit(Reach { bed: rose, first: 0, last: 119 })
    asked.append(minutes(render(edit director, light_on)))
  }

  asked
}

// What the herb needs after minute 0, in a day of 720 minutes.
const rest_of_study: List<Minute> = [
  60, 120, 180, 240, 300, 360, 420, 480, 540, 600, 660, 719, 390, 405, 397, 401, 399, 400,
]

test "a drag over one bed doesn't stop another from improving" {
  var director = garden(720, [rose, herb])
  for minute in rest_of_study { expect drag(edit director, frames: 2) == [0, minute] }
  expect director.totals(herb) == Totals { sunny: 400, shaded: 320, unresolved: 0 }
  expect director.totals(rose) == Totals { sunny: 600, shaded: 0, unresolved: 120 }

  _ = drag(edit director, frames: 1000 - 36)
  expect director.totals(herb) == Totals { sunny: 400, shaded: 320, unresolved: 0 }
  expect director.totals(rose) == Totals { sunny: 601, shaded: 0, unresolved: 119 }
}

test "a study with no edits asks for its coarse times, and then bisects" {
  var director = garden(720, [rose, herb])
  expect minutes(settle(edit director, light_on)) == [0] + rest_of_study
}

test "the requests of one update take turns, but only for a visible bed" {
  is_visible = each(true, false)
  var director = garden(121, [], max_renders: 4)
  director.add_bed(rose, is_visible)
  director.report_edit(Reach { bed: rose, first: 0, last: 60 })
  expect minutes(director.update().requests)
    == if is_visible { [0, 120, 60, 30] } else { [0, 60, 120, 30] }
}

test "an earlier reach's refinement goes before a later one's" {
  var director = garden(121, [rose, herb])
  expect settle(edit director, light_on).size == 3
  director.report_edit(Reach { bed: rose, first: 100, last: 120 })
  expect minutes(render(edit director, light_on)) == [120]
  director.report_edit(Reach { bed: herb, first: 0, last: 20 })
  expect minutes(settle(edit director, light_on)) == [0, 110, 10]
}

test "the reaches between two updates are equally old" {
  var director = garden(121, [rose, herb])
  expect settle(edit director, light_on).size == 3
  director.report_edit(Reach { bed: rose, first: 100, last: 120 })
  director.report_edit(Reach { bed: herb, first: 0, last: 20 })
  expect minutes(settle(edit director, light_on)) == [0, 120, 10, 110]
}

test "a request that's chosen for a hidden bed doesn't use a turn" {
  var director = garden(121, [])
  director.add_bed(rose, is_visible: false)
  expect minutes(render(edit director, light_on)) == [0]
  director.add_bed(herb, is_visible: true)
  director.report_edit(Reach { bed: herb, first: 0, last: 60 })
  expect settle(edit director, light_on).map(request => (request.minute, request.beds))
    == [(0, [herb]), (120, [rose, herb]), (60, [rose, herb]), (30, [herb])]
}

test "a canceled request has used its turn" {
  var director = garden(121, [rose])
  var frames = List<(List<Int>, List<Minute>)>()
  for _ in 0..3 {
    director.report_edit(Reach { bed: rose, first: 0, last: 20 })
    update = director.update()
    frames.push((update.canceled, minutes(update.requests)))
  }

  expect frames == [([], [0]), ([1], [60]), ([], [])]
}

test "a reach counts if its bed was hidden, but not if it was refused" {
  var director = garden(121, [], max_renders: 4)
  director.add_bed(rose, is_visible: false)
  director.report_edit(Reach { bed: rose, first: 0, last: 60 })
  director.set_visible(rose, true)
  expect director.report_edit(Reach { bed: rose, first: 120, last: 0 }) fails :backward_reach
  expect minutes(director.update().requests) == [0, 120, 60, 30]
}

test "a new bed doesn't get the reaches of a removed one that had its number" {
  var director = garden(121, [rose])
  director.report_edit(Reach { bed: rose, first: 0, last: 60 })
  director.remove_bed(rose)
  director.add_bed(rose, is_visible: true)
  expect minutes(settle(edit director, light_on)) == [0, 60, 120]
}
