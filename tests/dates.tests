// Studies of several dates. The coarse step is always an hour.

import /shade { BedId, BedSeason, BedTotals, DateId, Director, Reach, Request, Update }
import /timeline { Light, Minute, Totals }
import ./helpers { answer, garden, herb, render, rose, settle, totals }

fn rose_on(date: DateId, totals: Totals) -> BedTotals { BedTotals { bed: rose, totals, date } }

fn rose_season(totals: Totals) -> List<BedSeason> { [BedSeason { bed: rose, totals }] }

fn only_season(totals: Totals) -> Update {
  Update { canceled: [], requests: [], totals: [], seasons: rose_season(totals) }
}

fn light_on(_bed: BedId, date: DateId, minute: Minute) -> Light {
  match date {
    5 if minute >= 30 => :shade
    3 | 9 if minute > 0 => :shade
    else => :sun
  }
}

// 5:30 is minute 30 of date 5.
fn times(requests: [Request]) -> Text {
  requests.map(request => "{request.date}:{request.minute}").join(" ")
}

fn small_garden() -> Director {
  var director = garden(121, [])
  director.add_date(5, day_length: 61, days: 30)
  director.add_bed(rose, is_visible: true)
  director
}

fn settled_garden() -> Director {
  var director = small_garden()
  _ = settle(edit director, light_on)
  director
}

test "a bed is studied on each date, beginning with the shown one" {
  var director = small_garden()
  first = director.update()
  expect first.totals == [rose_on(0, totals(0, 0, 121)), rose_on(5, totals(0, 0, 61))]
  expect first.seasons == rose_season(totals(0, 0, 1951))
  expect times(first.requests) == "0:0"
  expect answer(edit director, light_on, first.requests) == 1
  expect times(settle(edit director, light_on))
    == "0:60 0:120 5:0 5:60 5:30 5:15 5:22 5:26 5:28 5:29"
  expect director.totals(rose) == totals(121, 0, 0)
  expect director.totals_on(0, rose) == totals(121, 0, 0)
  expect director.totals_on(5, rose) == totals(30, 31, 0)
  expect director.season(rose) == totals(1021, 930, 0)
}

test "a reach only touches its own date" {
  var director = settled_garden()
  director.report_edit_on(5, Reach { bed: rose, first: 50, last: 100 })
  expect director.totals_on(0, rose) == totals(121, 0, 0)
  expect director.totals_on(5, rose) == totals(30, 1, 30)
  expect director.season(rose) == totals(1021, 30, 900)
  expect times(settle(edit director, light_on)) == "5:60 5:55"
  expect director.season(rose) == totals(1021, 930, 0)
}

test "the other dates' coarse times go by date number, and then their gaps go by width" {
  var director = garden(61, [])
  director.add_date(9, day_length: 61, days: 1)
  director.add_date(3, day_length: 41, days: 1)
  director.add_date(7, day_length: 61, days: 0)
  director.show_date(7)
  director.add_bed(rose, is_visible: true)
  expect times(settle(edit director, light_on))
    == "7:0 7:60 0:0 0:60 3:0 3:40 9:0 9:60 9:30 3:20 9:15 3:10 9:7 3:5 9:3 3:2 9:1 3:1"

  expect director.season(rose) == totals(63, 100, 0)
}

test "the shown date is refined before another date's coarse times" {
  var director = garden(121, [])
  director.add_date(5, day_length: 61, days: 30)
  director.show_date(5)
  director.add_bed(rose, is_visible: each(true, false))
  expect times(settle(edit director, light_on))
    == "5:0 5:60 5:30 5:15 5:22 5:26 5:28 5:29 0:0 0:60 0:120"
}

test "showing another date cancels nothing, and only changes what's asked for next" {
  var director = small_garden()
  running = director.update().requests
  director.show_date(5)
  update = director.update()
  expect update.canceled.is_empty() and update.requests.is_empty() and update.totals.is_empty()
  expect director.report_render(running[0].id, [:sun]) == 1
  expect times(render(edit director, light_on)) == "5:0"
}

test "a visible bed on any date takes a hidden bed's render on the shown one" {
  var director = garden(121, [rose], max_renders: 2)
  _ = settle(edit director, light_on)
  director.add_bed(herb, is_visible: false)
  expect director.update().requests
    == [Request { id: 4, minute: 0, beds: [herb] }, Request { id: 5, minute: 60, beds: [herb] }]

  director.add_date(5, day_length: 61, days: 30)
  update = director.update()
  expect update.canceled == [5, 4]
  expect update.requests.map(request => (request.date, request.minute, request.beds))
    == [(5, 0, [rose, herb]), (5, 60, [rose, herb])]

  var requests = update.requests, rest = List<(DateId, Minute, List<Int>)>()
  while not requests.is_empty() {
    for request in requests {
      _ = director.report_render(request.id, request.beds.map(_ => :sun))
    }

    requests = director.update().requests
    rest.append(requests.map(request => (request.date, request.minute, request.beds)))
  }

  expect rest == [(0, 0, [herb]), (0, 60, [herb]), (0, 120, [herb])]
}

test "the season follows the dates, and without date 0 a call has to name its date" {
  var director = settled_garden()
  director.set_days(0, 10)
  expect director.update() == only_season(totals(2110, 930, 0))

  expect director.remove_date(0) fails :date_is_shown
  director.show_date(5)
  director.remove_date(0)
  expect director.update() == only_season(totals(900, 930, 0))
  expect director.report_edit(Reach { bed: rose, first: 0, last: 60 }) fails :unknown_date
  expect director.totals(rose) fails :unknown_date
  expect director.totals_on(5, rose) == totals(30, 31, 0)
}

// Date 0 is settled, and minute 0 of date 5 is being rendered, as request 4.
fn garden_busy_with_new_date() -> Director {
  var director = garden(121, [rose])
  _ = settle(edit director, light_on)
  director.add_date(5, day_length: 61, days: 30)
  expect director.update().requests == [Request { id: 4, minute: 0, beds: [rose], date: 5 }]
  director
}

test "a removed date's renders are canceled, even if its number is added again" {
  var director = garden_busy_with_new_date()
  director.remove_date(5)
  expect director.is_settled()
  if each(false, true) { director.add_date(5, day_length: 61, days: 30) }
  expect director.update().canceled == [4]
  expect director.report_render(4, [:sun]) == 0
}

test "a new date doesn't get the samples of a removed one that had its number" {
  var director = garden_busy_with_new_date()
  director.remove_date(5)
  director.add_date(5, day_length: 31, days: 2)
  expect director.report_render(4, [:sun]) == 0
  expect director.update() == Update {
    canceled: [],
    requests: [Request { id: 5, minute: 0, beds: [rose], date: 5 }],
    totals: [rose_on(5, totals(0, 0, 31))],
    seasons: rose_season(totals(121, 0, 62)),
  }
}

test "a drag on the shown date doesn't stop another from improving" {
  var director = small_garden()
  var requests = List<Request>()
  for _ in 0..16 {
    director.report_edit_on(0, Reach { bed: rose, first: 0, last: 120 })
    requests.append(render(edit director, light_on))
  }

  expect times(requests) == "0:0 5:0 0:0 5:60 0:0 5:30 0:0 5:15 0:0 5:22 0:0 5:26 0:0 5:28 0:0 5:29"
  expect director.totals_on(5, rose) == totals(30, 31, 0)
}

test "adding a date isn't a reach" {
  var director = garden(121, [rose])
  director.report_edit(Reach { bed: rose, first: 0, last: 120 })
  expect times(render(edit director, light_on)) == "0:0"
  director.add_date(7, day_length: 61, days: 1)
  expect times(settle(edit director, light_on)) == "7:0 0:60 7:60 0:120"
}

test "a mistake about a date is refused, and changes nothing" {
  var director = settled_garden()
  expect director.add_date(5, day_length: 61, days: 30) fails :duplicate_date
  expect director.add_date(each(-1, 366), day_length: 61, days: 30) fails :bad_date
  expect director.add_date(6, day_length: each(-1, 1441), days: 30) fails :bad_day_length
  expect director.add_date(6, day_length: 61, days: each(-1, 367)) fails :bad_day_count
  expect director.set_days(5, each(-1, 367)) fails :bad_day_count
  expect director.set_days(6, 1) fails :unknown_date
  expect director.show_date(6) fails :unknown_date
  expect director.remove_date(6) fails :unknown_date
  expect director.totals_on(6, rose) fails :unknown_date
  expect director.report_edit_on(6, Reach { bed: rose, first: 0, last: 60 }) fails :unknown_date
  expect director.update() == Update { canceled: [], requests: [], totals: [] }

  director.add_date(365, day_length: 0, days: 366)
  expect director.update()
    == Update { canceled: [], requests: [], totals: [rose_on(365, totals(0, 0, 0))] }

  expect director.is_settled()
}

test "a season is only listed if it differs from the last one that was" {
  var director = settled_garden()
  director.set_days(5, 0)
  director.set_days(5, 30)
  director.add_date(6, day_length: 61, days: 0)
  expect director.update().seasons.is_empty() and not director.is_settled()
}

test "a new bed's season is listed, even if it has no length" {
  var director = garden(121, [])
  director.set_days(0, 0)
  expect director.season(rose) fails :unknown_bed
  director.add_bed(rose, is_visible: true)
  expect director.update().seasons == rose_season(totals(0, 0, 0))
}

test "the longest season adds up" {
  var director = garden(1440, [])
  director.set_days(0, 366)
  director.add_bed(rose, is_visible: true)
  for date in 1..=365 { director.add_date(date, day_length: 1440, days: 366) }
  expect director.season(rose) == totals(0, 0, 366 * 366 * 1440)
}

fn sun_on_date_0(_bed: BedId, date: DateId, _minute: Minute) -> Light {
  if date == 0 { :sun } else { :shade }
}

fn garden_shaded_on_date_5() -> Director {
  var director = small_garden()
  _ = settle(edit director, sun_on_date_0)
  expect director.season(rose) == totals(121, 1830, 0)
  director
}

test "a season is up to date before the update that lists it" {
  var director = garden_shaded_on_date_5()
  director.set_days(5, 10)
  director.report_edit_on(5, Reach { bed: rose, first: 60, last: 60 })
  expect director.season(rose) == totals(121, 10, 600)

  update = director.update()
  expect update.seasons == rose_season(totals(121, 10, 600))
  expect update.totals == [rose_on(5, totals(0, 1, 60))]
  expect times(update.requests) == "5:60"
}

test "a date that's added again is listed as new, and its season only if that changed" {
  var director = garden_shaded_on_date_5()
  for seasons in [rose_season(totals(121, 0, 0)), []] {
    director.remove_date(5)
    director.add_date(5, day_length: 0, days: 30)
    expect director.is_settled()
    expect director.update()
      == Update { canceled: [], requests: [], totals: [rose_on(5, totals(0, 0, 0))], seasons }
  }
}

test "hiding a bed gives its render to a visible bed on another date" {
  var director = garden(121, [rose, herb])
  director.add_date(5, day_length: 61, days: 1)
  _ = settle(edit director, (_, _, _) => :sun)
  for date in [0, 5] {
    director.report_edit_on(date, Reach { bed: rose, first: 0, last: 0 })
  }

  director.report_edit_on(5, Reach { bed: herb, first: 60, last: 60 })
  expect director.update().requests == [Request { id: 6, minute: 0, beds: [rose] }]

  director.set_visible(rose, false)
  update = director.update()
  expect update.canceled == [6]
  expect update.requests == [Request { id: 7, minute: 60, beds: [herb], date: 5 }]
}

test "a call with several mistakes gives one reason" {
  var director = garden(121, [rose])
  expect director.add_date(366, day_length: 1441, days: 367) fails :bad_date
  expect director.add_date(0, day_length: 1441, days: 367) fails :bad_day_length
  expect director.add_date(0, day_length: 61, days: 367) fails :bad_day_count
  expect director.set_days(9, 367) fails :bad_day_count
  expect director.report_edit_on(9, Reach { bed: 9, first: 5, last: 4 }) fails :backward_reach
  expect director.report_edit_on(9, Reach { bed: 9, first: 4, last: 5 }) fails :unknown_bed
  expect director.totals_on(9, 9) fails :unknown_bed
}
