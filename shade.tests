const rose = 1
const herb = 2

// A day with coarse times at 0, 60 and 120.
fn short_day(max_renders: Int) -> Director {
  Director.new(Settings { day_length: 121, coarse_step: 60, max_renders })
}

fn minutes(update: Update) -> List<Minute> { update.requests.map(request => request.minute) }

// Reports the same light for every bed of each request.
fn Director.answer(edit self, requests: [Request], light: Light) {
  for request in requests { _ = @report_render(request.id, request.beds.map(_ => light)) }
}

test "settings are refused when they're out of range" {
  good = Settings { day_length: 1440, coarse_step: 1, max_renders: 1 }
  expect Director.new(good).is_settled()
  expect Director.new(Settings { ..good, day_length: each(-1, 1441) }) fails :bad_day_length
  expect Director.new(Settings { ..good, coarse_step: 0 }) fails :bad_coarse_step
  expect Director.new(Settings { ..good, max_renders: 0 }) fails :bad_max_renders
}

test "a bed has to be added, and only once" {
  var director = short_day(1)
  expect director.totals(rose) fails :unknown_bed
  director.add_bed(rose)
  expect director.add_bed(rose) fails :duplicate_bed
}

test "beds share the coarse renders, and only as many run as were allowed" {
  var director = short_day(2)
  director.add_bed(rose)
  director.add_bed(herb)
  first = director.update()
  expect minutes(first) == [0, 60]
  expect first.requests.all(request => request.beds == [rose, herb])
  expect director.update().requests.is_empty()

  director.answer(first.requests[..1], :sun)
  expect minutes(director.update()) == [120]
}

test "only the bed that changed is refined, and after the coarse times" {
  var director = short_day(1)
  director.add_bed(rose)
  director.add_bed(herb)
  director.answer(director.update().requests, :sun)
  expect director.report_render(director.update().requests[0].id, [:sun, :shade]) == 2

  last_coarse = director.update()
  expect minutes(last_coarse) == [120]
  expect director.report_render(last_coarse.requests[0].id, [:sun, :shade]) == 2
  expect director.update().requests == [Request { id: 4, minute: 30, beds: [herb] }]
}

test "the widest gap is refined first" {
  var director = short_day(1)
  director.add_bed(rose)
  for light in [Light.sun, :shade, :sun] { director.answer(director.update().requests, light) }

  var order = List<Minute>()
  for _ in 0..4 {
    update = director.update()
    order.extend(minutes(update))
    director.answer(update.requests, :shade)
  }

  expect order == [30, 90, 15, 105]
}

test "an update has only the totals that changed" {
  var director = short_day(3)
  director.add_bed(rose)
  first = director.update()
  unresolved = Totals { sunny: 0, shaded: 0, unresolved: 121 }
  expect first.totals == [BedTotals { bed: rose, totals: unresolved }]
  expect director.update().totals.is_empty()
  expect not director.is_settled()

  director.answer(first.requests, :sun)
  sunny = Totals { sunny: 121, shaded: 0, unresolved: 0 }
  expect director.update()
    == Update { requests: [], totals: [BedTotals { bed: rose, totals: sunny }] }
  expect director.is_settled()
}

test "a render with the wrong number of lights is refused, and can be reported again" {
  var director = short_day(1)
  director.add_bed(rose)
  id = director.update().requests[0].id
  expect director.report_render(id, []) fails :wrong_light_count
  expect director.report_render(id, [:sun, :sun]) fails :wrong_light_count
  expect director.report_render(id, [:sun]) == 1
}

test "a repeated or unknown render counts for nothing" {
  var director = short_day(1)
  director.add_bed(rose)
  id = director.update().requests[0].id
  expect director.report_render(id + 1, [:shade]) == 0
  expect director.report_render(id, [:sun]) == 1
  expect director.report_render(id, [:shade]) == 0
  expect director.totals(rose) == Totals { sunny: 1, shaded: 0, unresolved: 120 }
}
