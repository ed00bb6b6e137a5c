const rose = 1
const herb = 2

// A day with coarse times at 0, 60 and 120.
fn short_day(max_renders: Int) -> Director {
  Director.new(Settings { day_length: 121, coarse_step: 60, max_renders })
}

fn minutes(update: Update) -> List<Minute> { update.requests.map(request => request.minute) }

// Reports the same light for every bed of each request.
fn Director.answer(edit self, requests: [Request], light: Light) {
  for request in requests { _ = @report_render(request.id, request.beds.map(_ => light)) }
}

test "settings are refused when they're out of range" {
  good = Settings { day_length: 1440, coarse_step: 1, max_renders: 1 }
  expect Director.new(good).is_settled()
  expect Director.new(Settings { ..good, day_length: each(-1, 1441) }) fails :bad_day_length
  expect Director.new(Settings { ..good, coarse_step: 0 }) fails :bad_coarse_step
  expect Director.new(Settings { ..good, max_renders: 0 }) fails :bad_max_renders
}

test "a bed has to be added, and only once" {
  var director = short_day(1)
  expect director.totals(rose) fails :unknown_bed
  director.add_bed(rose, is_visible: true)
  expect director.add_bed(rose, is_visible: true) fails :duplicate_bed
  expect director.set_visible(9, true) fails :unknown_bed
  expect director.select_bed(9) fails :unknown_bed
}

test "beds share the coarse renders, and only as many run as were allowed" {
  var director = short_day(2)
  director.add_bed(rose, is_visible: true)
  director.add_bed(herb, is_visible: true)
  first = director.update()
  expect minutes(first) == [0, 60]
  expect first.requests.all(request => request.beds == [rose, herb])
  expect director.update().requests.is_empty()

  director.answer(first.requests[..1], :sun)
  expect minutes(director.update()) == [120]
}

test "only the bed that changed is refined, and after the coarse times" {
  var director = short_day(1)
  director.add_bed(rose, is_visible: true)
  director.add_bed(herb, is_visible: true)
  director.answer(director.update().requests, :sun)
  expect director.report_render(director.update().requests[0].id, [:sun, :shade]) == 2

  last_coarse = director.update()
  expect minutes(last_coarse) == [120]
  expect director.report_render(last_coarse.requests[0].id, [:sun, :shade]) == 2
  expect director.update().requests == [Request { id: 4, minute: 30, beds: [herb] }]
}

test "the widest gap is refined first" {
  var director = short_day(1)
  director.add_bed(rose, is_visible: true)
  for light in [Light.sun, :shade, :sun] { director.answer(director.update().requests, light) }

  var order = List<Minute>()
  for _ in 0..4 {
    update = director.update()
    order.extend(minutes(update))
    director.answer(update.requests, :shade)
  }

  expect order == [30, 90, 15, 105]
}

test "the widest gap is refined first, whichever bed it's on" {
  (wide, narrow) = each((rose, herb), (herb, rose))
  is_visible = each(true, false)
  var director = sunny_garden()
  director.report_edit(Reach { bed: narrow, first: 30, last: 30 })
  director.answer(director.update().requests, :sun)
  for bed in [rose, herb] { director.set_visible(bed, is_visible) }

  // The gaps are from 0 to 30, and from 60 to 120.
  director.report_edit(Reach { bed: narrow, first: 10, last: 10 })
  director.report_edit(Reach { bed: wide, first: 100, last: 100 })
  expect minutes(director.update()) == [100, 10]
}

test "an update has only the totals that changed" {
  var director = short_day(3)
  director.add_bed(rose, is_visible: true)
  first = director.update()
  unresolved = Totals { sunny: 0, shaded: 0, unresolved: 121 }
  expect first.totals == [BedTotals { bed: rose, totals: unresolved }]
  expect director.update().totals.is_empty()
  expect not director.is_settled()

  director.answer(first.requests, :sun)
  sunny = Totals { sunny: 121, shaded: 0, unresolved: 0 }
  expect director.update().totals == [BedTotals { bed: rose, totals: sunny }]
  expect director.is_settled()
}

test "a render with the wrong number of lights is refused, and can be reported again" {
  var director = short_day(1)
  director.add_bed(rose, is_visible: true)
  id = director.update().requests[0].id
  expect director.report_render(id, []) fails :wrong_light_count
  expect director.report_render(id, [:sun, :sun]) fails :wrong_light_count
  expect director.report_render(id, [:sun]) == 1
}

test "a repeated or unknown render counts for nothing" {
  var director = short_day(1)
  director.add_bed(rose, is_visible: true)
  id = director.update().requests[0].id
  expect director.report_render(id + 1, [:shade]) == 0
  expect director.report_render(id, [:sun]) == 1
  expect director.report_render(id, [:shade]) == 0
  expect director.totals(rose) == Totals { sunny: 1, shaded: 0, unresolved: 120 }
}

// Both beds have been found to be sunny all day.
fn sunny_garden() -> Director {
  var director = short_day(3)
  director.add_bed(rose, is_visible: true)
  director.add_bed(herb, is_visible: true)
  director.answer(director.update().requests, :sun)
  _ = director.update()
  director
}

test "an edit drops only the samples that it reaches" {
  var director = sunny_garden()
  director.report_edit(Reach { bed: rose, first: 100, last: 120 })
  expect director.totals(rose) == Totals { sunny: 61, shaded: 0, unresolved: 60 }
  expect director.totals(herb) == Totals { sunny: 121, shaded: 0, unresolved: 0 }

  update = director.update()
  expect minutes(update) == [120, 110]
  expect update.requests.all(request => request.beds == [rose])
}

test "an edit between two samples is looked into" {
  var director = sunny_garden()
  director.report_edit(Reach { bed: rose, first: 20, last: 30 })
  expect director.totals(rose) == Totals { sunny: 62, shaded: 0, unresolved: 59 }
  expect minutes(director.update()) == [25]
}

test "a render that an edit has made useless is canceled, and asked for again" {
  var director = short_day(3)
  director.add_bed(rose, is_visible: true)
  stale = director.update().requests[1]
  director.report_edit(Reach { bed: rose, first: 60, last: 60 })

  update = director.update()
  expect update.canceled == [stale.id]
  expect update.requests == [Request { id: 4, minute: 60, beds: [rose] }]
  expect director.report_render(stale.id, [:sun]) == 0
  expect director.report_render(4, [:shade]) == 1
}

test "a stale render isn't counted, even before an update has canceled it" {
  var director = short_day(1)
  director.add_bed(rose, is_visible: true)
  stale = director.update().requests[0]
  director.report_edit(Reach { bed: rose, first: 0, last: 0 })
  expect director.report_render(stale.id, [:sun]) == 0

  // It's asked for again once a minute that was left alone has had its turn.
  update = director.update()
  expect update.canceled.is_empty() and minutes(update) == [60]
  director.answer(update.requests, :sun)
  expect minutes(director.update()) == [0]
}

test "a shared render goes on for the bed that an edit didn't reach" {
  var director = short_day(1)
  director.add_bed(rose, is_visible: true)
  director.add_bed(herb, is_visible: true)
  shared = director.update().requests[0]
  director.report_edit(Reach { bed: rose, first: 0, last: 10 })
  expect director.update().canceled.is_empty()
  expect director.report_render(shared.id, [:sun, :shade]) == 1
  expect director.totals(rose).unresolved == 121
  expect director.totals(herb).shaded == 1
}

test "the part of a reach that's outside the day touches nothing" {
  var director = sunny_garden()
  director.report_edit(Reach { bed: rose, first: Int.min_value(), last: -1 })
  director.report_edit(Reach { bed: rose, first: 121, last: Int.max_value() })
  expect director.is_settled()

  director.report_edit(Reach { bed: rose, first: Int.min_value(), last: Int.max_value() })
  expect director.totals(rose).unresolved == 121
}

test "a reach that's backward or on an unknown bed is refused" {
  var director = sunny_garden()
  expect director.report_edit(Reach { bed: rose, first: 61, last: 60 }) fails :backward_reach
  expect director.report_edit(Reach { bed: 9, first: 0, last: 60 }) fails :unknown_bed
  expect director.is_settled()
}

test "a removed bed's renders are canceled" {
  var director = short_day(2)
  director.add_bed(rose, is_visible: true)
  _ = director.update()
  director.remove_bed(rose)
  expect director.remove_bed(rose) fails :unknown_bed
  expect director.update() == Update { canceled: [1, 2], requests: [], totals: [] }
}

test "a new bed doesn't get the samples of a removed one that had its number" {
  var director = short_day(1)
  director.add_bed(rose, is_visible: true)
  stale = director.update().requests[0]
  director.remove_bed(rose)
  director.add_bed(rose, is_visible: true)
  expect director.report_render(stale.id, [:sun]) == 0
}

// The rose is visible and the herb is hidden. The herb's whole day is being rendered again.
fn garden_busy_with_hidden_bed() -> Director {
  var director = sunny_garden()
  director.set_visible(herb, false)
  director.report_edit(Reach { bed: herb, first: 0, last: 120 })
  expect director.update().requests.map(request => request.id) == [4, 5, 6]
  director
}

test "a visible bed's refinement comes before even a hidden bed's coarse times" {
  var director = sunny_garden()
  director.set_visible(rose, false)
  director.report_edit(Reach { bed: rose, first: 0, last: 120 })
  director.report_edit(Reach { bed: herb, first: 70, last: 80 })
  update = director.update()
  expect minutes(update) == [75, 0, 60]
  expect update.requests.map(request => request.beds) == [[herb], [rose], [rose]]
}

test "a hidden bed shares a render that a visible bed needs anyway" {
  var director = short_day(1)
  director.add_bed(rose, is_visible: false)
  director.add_bed(herb, is_visible: true)
  expect director.update().requests[0].beds == [rose, herb]
}

test "a visible bed takes the place of the newest hidden render, which is asked for again later" {
  var director = garden_busy_with_hidden_bed()
  director.report_edit(Reach { bed: rose, first: 20, last: 30 })
  update = director.update()
  expect update.canceled == [6]
  expect update.requests == [Request { id: 7, minute: 25, beds: [rose] }]

  director.answer(update.requests, :sun)
  expect director.update().requests == [Request { id: 8, minute: 120, beds: [herb] }]
}

test "a hidden bed shares the requests that are made after it loses its own" {
  var director = short_day(2)
  director.add_bed(herb, is_visible: false)
  expect minutes(director.update()) == [0, 60]
  director.add_bed(rose, is_visible: true)
  update = director.update()
  expect update.canceled == [2, 1] and minutes(update) == [0, 60]
  expect update.requests.map(request => request.beds) == [[rose], [herb, rose]]

  director.answer(update.requests, :sun)
  expect director.update().requests.map(request => (request.minute, request.beds))
    == [(120, [herb, rose]), (0, [herb])]
}

test "a bed that comes into view keeps its renders" {
  var director = garden_busy_with_hidden_bed()
  director.set_visible(herb, true)
  director.report_edit(Reach { bed: rose, first: 20, last: 30 })
  update = director.update()
  expect update.canceled.is_empty() and update.requests.is_empty()
}

test "a refused call changes nothing" {
  var director = garden_busy_with_hidden_bed()
  before = director
  expect director.add_bed(each(rose, herb), is_visible: each(true, false)) fails :duplicate_bed
  expect director.remove_bed(9) fails :unknown_bed
  expect director.set_visible(9, true) fails :unknown_bed
  expect director.select_bed(9) fails :unknown_bed
  expect director.report_edit(Reach { bed: rose, first: 61, last: 60 }) fails :backward_reach
  expect director.report_edit(Reach { bed: 9, first: 0, last: 60 }) fails :unknown_bed
  expect director.report_render(4, [:sun, :sun]) fails :wrong_light_count
  expect director == before
}

test "at most one bed is selected, and it has to be in the garden" {
  var director = short_day(1)
  for bed in [rose, herb] { director.add_bed(bed, is_visible: true) }
  expect director.selected is none
  director.select_bed(rose)
  director.select_bed(herb)
  expect director.select_bed(7) fails :unknown_bed
  expect director.selected == herb
  director.clear_selection()
  expect director.selected is none
}

test "only removing the selected bed clears the selection" {
  var director = short_day(1)
  for bed in [rose, herb] { director.add_bed(bed, is_visible: true) }
  director.select_bed(herb)
  director.set_visible(herb, false)
  director.remove_bed(rose)
  expect director.selected == herb
  director.remove_bed(herb)
  director.add_bed(herb, is_visible: true)
  expect director.selected is none
}

test "repeated spells are missed by a longer step, and exact with one that's no longer" {
  (coarse_step, sunny) = each((30, 720), (10, 240), (7, 240), (1, 240))
  var director = Director.new(Settings { day_length: 720, coarse_step, max_renders: 4 })
  director.add_bed(rose, is_visible: true)
  while not director.is_settled() {
    for request in director.update().requests {
      is_under_slat = 5 <= request.minute % 30 <= 24
      director.answer([request], if is_under_slat { :shade } else { :sun })
    }
  }

  expect director.totals(rose) == Totals { sunny, shaded: 720 - sunny, unresolved: 0 }
}
