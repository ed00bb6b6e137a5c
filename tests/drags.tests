// The order of requests while the designer drags something. The coarse step is always an hour.

import /shade { Director, Reach, Request, Settings }
import /timeline { Light, Minute, Totals }

const rose = 1
const herb = 2

fn garden(day_length: Int, visible_beds: [Int], max_renders: Int = 1) -> Director {
  var director = Director.new(Settings { day_length, coarse_step: 60, max_renders })
  for bed in visible_beds { director.add_bed(bed, is_visible: true) }
  director
}

fn light_on(bed: Int, minute: Minute) -> Light {
  if bed == herb and minute >= 400 { :shade } else { :sun }
}

// Updates, and reports each new request.
fn render(edit director: Director) -> List<Request> {
  requests = director.update().requests
  for request in requests {
    _ = director.report_render(request.id, request.beds.map(bed => light_on(bed, request.minute)))
  }

  requests
}

// Each frame reaches the rose's first two hours. Returns the minutes that were asked for.
fn drag(edit director: Director, frames: Int) -> List<Minute> {
  var asked = List<Minute>()
  for _ in 0..frames {
    director.report_edit(Reach { bed: rose, first: 0, last: 119 })
    for request in render(edit director) { asked.push(request.minute) }
  }

  asked
}

test "a drag over one bed doesn't stop another from improving" {
  var director = garden(720, [rose, herb])
  _ = drag(edit director, frames: 1000)
  expect director.totals(herb) == Totals { sunny: 400, shaded: 320, unresolved: 0 }
  expect director.totals(rose) == Totals { sunny: 601, shaded: 0, unresolved: 119 }
}
