// What the totals and the next update say after an edit, on date 0.

import /shade { BedId, DateId, Director, Reach, Request, Settings, Update }
import /timeline { Light, Minute }
import ./helpers { garden, herb, rose, settle, totals }

fn all_sun(_bed: BedId, _date: DateId, _minute: Minute) -> Light { :sun }

fn short_shadow(_bed: BedId, _date: DateId, minute: Minute) -> Light {
  if 35 <= minute <= 54 { :shade } else { :sun }
}

test "a sample that comes and goes between two updates changes nothing that they list" {
  var director = garden(121, [rose])
  expect director.update().requests == [Request { id: 1, minute: 0, beds: [rose] }]
  expect director.report_render(1, [:sun]) == 1
  expect director.totals(rose) == totals(1, 0, 120) and director.season(rose) == totals(1, 0, 120)

  director.report_edit(Reach { bed: rose, first: 0, last: 0 })
  expect director.totals(rose) == totals(0, 0, 121)
  expect director.update()
    == Update { canceled: [], requests: [Request { id: 2, minute: 60, beds: [rose] }], totals: [] }
}

test "a shared render goes on without a removed bed, and still needs a light for it" {
  var director = garden(121, [rose, herb])
  expect director.update().requests == [Request { id: 1, minute: 0, beds: [rose, herb] }]
  director.remove_bed(rose)
  update = director.update()
  expect update.canceled.is_empty() and update.requests.is_empty()
  expect director.report_render(1, [:sun]) fails :wrong_light_count
  expect director.report_render(1, [:sun, :shade]) == 1
  expect director.totals(herb) == totals(0, 1, 120)
}

test "a short shadow is found by its own reach, and lost under a wider one" {
  var director = Director.new(Settings { day_length: 720, coarse_step: 30, max_renders: 1 })
  director.add_bed(rose, is_visible: true)
  _ = settle(edit director, short_shadow)
  expect director.totals(rose) == totals(720, 0, 0)

  director.report_edit(Reach { bed: rose, first: 35, last: 54 })
  _ = settle(edit director, short_shadow)
  expect director.totals(rose) == totals(700, 20, 0)

  director.report_edit(Reach { bed: rose, first: 0, last: 719 })
  _ = settle(edit director, short_shadow)
  expect director.totals(rose) == totals(720, 0, 0)
}

test "three due minutes are found in a day that has samples on all the rest" {
  var director = Director.new(Settings { day_length: 1440, coarse_step: 1, max_renders: 3 })
  director.add_bed(rose, is_visible: true)
  expect settle(edit director, all_sun).size == 1440

  for minute in [1439, 700, 17] {
    director.report_edit(Reach { bed: rose, first: minute, last: minute })
  }

  expect director.totals(rose) == totals(1437, 0, 3)
  expect director.update().requests.map(request => (request.id, request.minute))
    == [(1441, 17), (1442, 700), (1443, 1439)]
}
