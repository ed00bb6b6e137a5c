// What the examples in this folder share. Each passes a `light_on` of its own, which stands in for
// the renderer, and gives a bed's light on a date at a minute.

import /shade { BedId, DateId, Director, Request, Settings }
import /timeline { Light, Minute, Totals }

pub const rose = 1
pub const herb = 2

// It has date 0 alone, with a coarse step of an hour.
pub fn garden(day_length: Int, visible_beds: [BedId], max_renders: Int = 1) -> Director {
  var director = Director.new(Settings { day_length, coarse_step: 60, max_renders })
  for bed in visible_beds { director.add_bed(bed, is_visible: true) }
  director
}

pub fn totals(sunny: Int, shaded: Int, unresolved: Int) -> Totals {
  Totals { sunny, shaded, unresolved }
}

pub fn minutes(requests: [Request]) -> List<Minute> { requests.map(request => request.minute) }

// Reports each request, and returns how many samples were counted.
pub fn answer(
  edit director: Director,
  light_on: fn(BedId, DateId, Minute) -> Light,
  requests: [Request],
) -> Int {
  var counted = 0
  for request in requests {
    lights = request.beds.map(bed => light_on(bed, request.date, request.minute))
    counted += director.report_render(request.id, lights)
  }

  counted
}

// Updates that many times, and reports and returns each request. Nothing may be canceled.
pub fn render(
  edit director: Director,
  light_on: fn(BedId, DateId, Minute) -> Light,
  updates: Int = 1,
) -> List<Request> {
  var requests = List<Request>()
  for _ in 0..updates {
    update = director.update()
    expect update.canceled.is_empty()
    _ = answer(edit director, light_on, update.requests)
    requests.extend(update.requests)
  }

  requests
}

// Ends with an update that has nothing to ask for.
pub fn settle(
  edit director: Director,
  light_on: fn(BedId, DateId, Minute) -> Light,
) -> List<Request> {
  var requests = List<Request>()
  while not director.is_settled() { requests.append(render(edit director, light_on)) }
  expect render(edit director, light_on).is_empty()
  requests
}
