// Plays editing sessions against a Director, and against a plain model that keeps an entry for
// every minute. Renders finish in any order, and may be reported twice or after they were canceled.

import random
import /shade { Director, Reach, Request, Settings }
import /timeline { Light, Totals }

type SmallBedId = Int where 0 <= it <= 2
type SmallDateId = Int where 0 <= it <= 2
type SmallDayCount = Int where 0 <= it <= 3
type SmallMinute = Int where -2 <= it <= 41
type SmallDay = Int where 0 <= it <= 40
type SmallStep = Int where 1 <= it <= 16
type Threads = Int where 1 <= it <= 3

type Step =
  | add_or_remove(SmallBedId)
  | flip_visibility(SmallBedId)
  | select(SmallBedId)
  | clear_selection
  | add_or_remove_date(SmallDateId, SmallDay, SmallDayCount)
  | set_days(SmallDateId, SmallDayCount)
  | show_date(SmallDateId)
  | relight(SmallDateId, SmallBedId, SmallMinute, SmallMinute, Light)
  | finish(u8)
  | finish_again(u8)
  | update

type Entry { truth: Light = :sun, sample: Light? = none, is_wanted: Bool, request: Int? = none }

// A reach, and how many updates came before it.
type PastReach { reach: Reach, moment: Int }

// One bed on one date.
type PlainStudy { entries: List<Entry>, reaches: List<PastReach> = [], shown: Totals? = none }

type PlainBed { is_visible: Bool, shown_season: Totals? = none }
type PlainDate { day_length: Int, days: Int }

// It's -1, which is before every moment, if no reach has covered the minute.
fn PlainStudy.left_alone_since(self, minute: Int) -> Int {
  @reaches.last_where(past => past.reach.first <= minute <= past.reach.last)?.moment else -1
}

fn PlainStudy.is_reached_since(self, moment: Int) -> Bool {
  List.filled_by(@entries.size, minute => @left_alone_since(minute)).any(since => since >= moment)
}

// Returns the first entry from `start` on, in one direction, that has a sample or wants one.
fn PlainStudy.nearest(self, start: Int, direction: Int) -> Int? {
  var minute = start
  while @entries.get(minute) is some(entry) {
    if entry.sample is not none or entry.is_wanted { return minute }
    minute += direction
  }

  none
}

fn PlainStudy.gap_around(self, minute: Int) -> Int {
  before = @nearest(minute - 1, -1) else panic("the day's first minute is coarse")
  after = @nearest(minute + 1, 1) else panic("the day's last minute is coarse")
  after - before
}

fn PlainStudy.counted_light(self, minute: Int) -> Light? {
  before = try @entries[try @nearest(minute, -1)].sample
  after = try @entries[try @nearest(minute, 1)].sample
  if before == after { before } else { none }
}

fn PlainStudy.totals(self) -> Totals {
  lights = List.filled_by(@entries.size, minute => @counted_light(minute))
  Totals {
    sunny: lights.count(light => light == Light.sun),
    shaded: lights.count(light => light == Light.shade),
    unresolved: lights.count(light => light is none),
  }
}

fn PlainStudy.record(edit self, minute: Int, light: Light) {
  @entries[minute] = Entry { truth: @entries[minute].truth, sample: light, is_wanted: false }
  for direction in [-1, 1] {
    other = @nearest(minute + direction, direction) else continue
    if (other - minute).abs() > 1 and @entries[other].sample is some(seen) and seen != light {
      @entries[(minute + other) / 2].is_wanted = true
    }
  }
}

// The request may be for a minute of an earlier date that had this one's number, and a longer day.
fn PlainStudy.awaits(self, request: Request) -> Bool {
  @entries.get(request.minute) is some(entry) and entry.request == request.id
}

fn Entry.is_waiting(self) -> Bool { @is_wanted and @request is none }

// A render sees the garden as it was when it was requested.
type Render { request: Request, lights: List<Light> }

type Session {
  settings: Settings,
  director: Director,
  beds: Map<Int, PlainBed> = Map(),
  dates: Map<Int, PlainDate> = Map(),
  shown_date: Int = 0,
  selected: Int? = none,
  // The key is a date and then a bed.
  studies: Map<(Int, Int), PlainStudy> = Map(),
  running: List<Render> = [],
  ended: List<Render> = [],
  updates: Int = 0,
  chosen_for_visible: Int = 0,
  // How many updates there had been when the selection's lead began, counting that one.
  lead_began: Int? = none,
}

fn Session.new(settings: Settings) -> Session {
  var session = Session { settings, director: Director.new(settings) }
  session.dates[0] = PlainDate { day_length: settings.day_length, days: 1 }
  for id in 0..2 { session.add_or_remove(id) }
  session
}

fn Session.is_coarse(self, date: Int, minute: Int) -> Bool {
  minute % @settings.coarse_step == 0 or minute + 1 == @dates[date].day_length
}

// Leaves a study for each bed on each date, and no others.
fn Session.match_studies(edit self) {
  @studies.retain((key, _) => @dates.has(key.0) and @beds.has(key.1))
  for date, plain in @dates {
    for bed, _ in @beds {
      if @studies.has((date, bed)) { continue }
      entries = List.filled_by(plain.day_length, at => Entry { is_wanted: @is_coarse(date, at) })
      @studies[(date, bed)] = PlainStudy { entries }
    }
  }
}

fn Session.add_or_remove(edit self, id: Int) {
  if @beds.swap_remove(id) is not none {
    if @selected == id { @selected = none }
    @director.remove_bed(id)
  } else {
    @beds[id] = PlainBed { is_visible: id != 1 }
    @director.add_bed(id, is_visible: id != 1)
  }

  @match_studies()
}

fn Session.add_or_remove_date(edit self, id: Int, date: PlainDate) {
  if id == @shown_date {
    expect @director.remove_date(id) fails :date_is_shown
  } else if @dates.swap_remove(id) is not none {
    @director.remove_date(id)
  } else {
    @dates[id] = date
    @director.add_date(id, date.day_length, date.days)
  }

  @match_studies()
}

fn Session.season(self, bed: Int) -> Totals {
  var each_day = List<Totals>()
  for id, date in @dates { each_day.grow_by(date.days, @studies[(id, bed)].totals()) }
  Totals {
    sunny: each_day.sum(totals => totals.sunny),
    shaded: each_day.sum(totals => totals.shaded),
    unresolved: each_day.sum(totals => totals.unresolved),
  }
}

fn Session.flip_visibility(edit self, id: Int) {
  edit bed = @beds.get(id) else return
  bed.is_visible = not bed.is_visible
  @director.set_visible(id, bed.is_visible)
}

fn Session.relight(edit self, date: Int, reach: Reach, truth: Light) {
  var study = @studies.get((date, reach.bed)) else return
  @director.report_edit_on(date, reach)
  study.reaches.push(PastReach { reach, moment: @updates })

  all_minutes = List.filled_by(study.entries.size, minute => minute)
  touched = all_minutes.filter(minute => reach.first <= minute <= reach.last)
  for minute in touched {
    is_middle = minute == touched[(touched.size - 1) / 2]
    study.entries[minute] = Entry { truth, is_wanted: is_middle or @is_coarse(date, minute) }
  }

  for minute in touched { expect study.counted_light(minute) is none }
  @studies[(date, reach.bed)] = study
}

fn Session.finish(edit self, at: Int) {
  render = @running.remove(at)
  request = render.request
  var counted = 0
  for index, id in request.beds {
    edit study = @studies.get((request.date, id)) else continue
    if not study.awaits(request) { continue }

    // A sample that counts still matches the garden, and it only adds to what was known.
    expect render.lights[index] == study.entries[request.minute].truth
    before = study.totals()
    study.record(request.minute, render.lights[index])
    after = study.totals()
    expect after.sunny >= before.sunny and after.shaded >= before.shaded
    expect after.unresolved < before.unresolved
    counted += 1
  }

  expect @director.report_render(request.id, render.lights) == counted
  @ended.push(render)
}

fn Session.has_waiting_bed(self, is_visible: Bool) -> Bool {
  @studies.any((key, study) => {
    @beds[key.1].is_visible == is_visible and study.entries.any(entry => entry.is_waiting())
  })
}

fn Session.is_even_next(self) -> Bool { (@chosen_for_visible + 1) % 2 == 0 }

// Returns since when the visible selected bed, or else the other visible beds, have been waiting.
fn Session.oldest_wait(self, is_selected: Bool) -> Int? {
  var moments = List<Int>()
  for (_, bed), study in @studies {
    if not @beds[bed].is_visible or (@selected == bed) != is_selected { continue }
    for minute, entry in study.entries {
      if entry.is_waiting() { moments.push(study.left_alone_since(minute)) }
    }
  }

  moments.min()
}

fn Session.is_contested(self) -> Bool {
  @is_even_next()
    and @oldest_wait(is_selected: true) is some(own)
    and @oldest_wait(is_selected: false) is some(other)
    and other < own
}

fn Session.is_dragged(self) -> Bool {
  began = @lead_began else return false
  @studies.any((key, study) => @selected == key.1 and study.is_reached_since(began))
}

fn Session.count_visible_request(edit self) {
  if @is_contested() {
    if @lead_began is none or @is_dragged() { @lead_began = @updates }
  } else if @is_even_next() {
    @lead_began = none
  }

  @chosen_for_visible += 1
}

// Returns a date and a minute. Visible beds go first, and then the selected bed, unless it has to
// give up this request. For the even ones, being left alone longest outranks the usual order.
fn Session.next_time(self) -> (Int, Int)? {
  is_even = @is_even_next()
  favored = if @is_contested() and @is_dragged() { none } else { @selected }
  var queue = List<(Bool, Bool, Int, List<Int>, (Int, Int))>()
  for (date, bed), study in @studies {
    is_visible = @beds[bed].is_visible
    for minute, entry in study.entries {
      if not entry.is_waiting() { continue }
      since = if is_visible and is_even { study.left_alone_since(minute) } else { 0 }
      usual_order: List<Int> = match (date == @shown_date, @is_coarse(date, minute)) {
        (true, true) => [0, minute]
        (true, false) => [1, -study.gap_around(minute), minute]
        (false, true) => [2, date, minute]
        (false, false) => [3, -study.gap_around(minute), date, minute]
      }

      queue.push((not is_visible, favored != bed, since, usual_order, (date, minute)))
    }
  }

  queue.min()?.4
}

fn Session.serves(self, request: Request, is_visible: Bool) -> Bool {
  @studies.any((key, study) => @beds[key.1].is_visible == is_visible and study.awaits(request))
}

fn Session.cancel(edit self, id: Int) {
  at = @running.find_where(render => render.request.id == id) else panic("it isn't running")
  render = @running.remove(at)
  expect not @serves(render.request, is_visible: true)
  for _, edit study in @studies {
    if study.awaits(render.request) { study.entries[render.request.minute].request = none }
  }

  @ended.push(render)
}

// `displaced` has the renders that this update canceled although a hidden bed still needed them.
fn Session.start(edit self, request: Request, displaced: [Request]) {
  expect (@running + @ended).all(render => render.request.id != request.id)
  is_for_visible = @has_waiting_bed(is_visible: true)
  expect @next_time() == (request.date, request.minute)
  if is_for_visible { @count_visible_request() }

  var lights = List<Light>()
  for id in request.beds {
    edit study = @studies.get((request.date, id)) else panic("the request lists an unknown bed")
    edit entry = study.entries[request.minute]
    expect entry.is_waiting()
    entry.request = request.id
    lights.push(entry.truth)
  }

  expect @serves(request, is_for_visible)

  // Every bed that needs this minute shares the render, unless it has only just lost its own.
  for id, _ in @beds {
    if not @studies[(request.date, id)].entries[request.minute].is_waiting() { continue }
    expect displaced.any(lost => {
      lost.date == request.date and lost.minute == request.minute and lost.beds.has(id)
    })
  }

  @running.push(Render { request, lights })
}

fn Session.update(edit self) {
  update = @director.update()
  @updates += 1
  displaced = @running
    .map(render => render.request)
    .filter(request => update.canceled.has(request.id) and @serves(request, is_visible: false))

  for id in update.canceled { @cancel(id) }
  for request in update.requests { @start(request, displaced) }

  // A hidden bed's render only gives way to a visible bed's, and the newest goes first.
  for lost in displaced {
    expect @running.size == @settings.max_renders
    expect @running.all(render => {
      @serves(render.request, is_visible: true) or render.request.id < lost.id
    })
  }

  expect @running.size <= @settings.max_renders
  if @has_waiting_bed(true) or @has_waiting_bed(false) {
    expect @running.size == @settings.max_renders
  }

  for render in @running {
    expect @serves(render.request, is_visible: true)
      or (@serves(render.request, is_visible: false) and not @has_waiting_bed(is_visible: true))
  }

  // The totals go a bed at a time, and then in the order of the dates.
  expect update.totals
    .map(changed => (@beds.position(changed.bed) else -1, @dates.position(changed.date) else -1))
    .is_sorted()

  for changed in update.totals {
    edit study = @studies.get((changed.date, changed.bed)) else panic("it lists an unknown study")
    expect study.shown != changed.totals
    study.shown = changed.totals
  }

  for changed in update.seasons {
    edit bed = @beds.get(changed.bed) else panic("the update lists an unknown bed")
    expect bed.shown_season != changed.totals
    bed.shown_season = changed.totals
  }

  for _, study in @studies { expect study.shown == study.totals() }
  for id, bed in @beds { expect bed.shown_season == @season(id) }
}

fn Session.play(edit self, step: Step) {
  match step {
    :add_or_remove(id) => @add_or_remove(id)
    :flip_visibility(id) => @flip_visibility(id)
    :select(id) => if @beds.has(id) {
      @selected = id
      @director.select_bed(id)
    } else {
      expect @director.select_bed(id) fails :unknown_bed
    }
    :clear_selection => {
      @selected = none
      @director.clear_selection()
    }
    :add_or_remove_date(id, day_length, days) =>
      @add_or_remove_date(id, PlainDate { day_length, days })
    :set_days(id, days) => if @dates.has(id) {
      @dates[id].days = days
      @director.set_days(id, days)
    }
    :show_date(id) => if @dates.has(id) {
      @shown_date = id
      @director.show_date(id)
    }
    :relight(date, bed, a, b, light) => {
      @relight(date, Reach { bed, first: min(a, b), last: max(a, b) }, light)
    }
    :finish(choice) => if not @running.is_empty() { @finish(Int(choice) % @running.size) }
    :finish_again(choice) => if not @ended.is_empty() {
      render = @ended[Int(choice) % @ended.size]
      expect @director.report_render(render.request.id, render.lights) == 0
    }
    :update => @update()
  }

  for (date, bed), study in @studies { expect @director.totals_on(date, bed) == study.totals() }
  for id, _ in @beds { expect @director.season(id) == @season(id) }
  expect @director.is_settled() == @studies.all((_, study) => study.totals().unresolved == 0)
}

// Lets the renders run until there are no more, and compares the totals with the garden itself.
fn Session.settle(edit self) {
  @play(:update)
  while not @running.is_empty() {
    @play(:finish(0))
    @play(:update)
  }

  expect @director.is_settled()
  for (date, bed), study in @studies {
    totals = @director.totals_on(date, bed)
    expect totals.sunny + totals.shaded == @dates[date].day_length

    spells = study.entries.chunks_by(entry => entry.truth)
    if spells.all(spell => spell.size >= @settings.coarse_step) {
      expect totals.sunny == study.entries.count(entry => entry.truth is :sun)
    }
  }
}

test "any session agrees with the model, and then settles" (
  day_length: SmallDay,
  coarse_step: SmallStep,
  max_renders: Threads,
  steps: List<Step>,
) {
  var session = Session.new(Settings { day_length, coarse_step, max_renders })
  for step in steps { session.play(step) }
  session.settle()
}

// Mostly renders and updates, so that edits meet studies at every depth of refinement. With one
// date, no step changes the dates.
fn random_step(edit rng: random.Rng, dates: Int) -> Step {
  match rng.below(if dates == 1 { 40 } else { 43 }) {
    0 => :add_or_remove(rng.below(3))
    1..=2 => :flip_visibility(rng.below(3))
    3..=6 => {
      light = if rng.below(2) == 0 { Light.sun } else { :shade }
      :relight(rng.below(dates), rng.below(3), rng.below(44) - 2, rng.below(44) - 2, light)
    }
    7..=8 => :finish_again(u8(rng.below(256)))
    9..=26 => :finish(u8(rng.below(256)))
    40 => :add_or_remove_date(rng.below(dates), rng.below(41), rng.below(4))
    41 => :set_days(rng.below(dates), rng.below(4))
    42 => :show_date(rng.below(dates))
    else => :update
  }
}

fn random_selection(edit rng: random.Rng) -> Step {
  if rng.below(4) == 0 { :clear_selection } else { :select(rng.below(3)) }
}

fn random_session(
  edit rng: random.Rng,
  settings: Settings,
  dates: Int,
  steps: Int,
  selects: Bool,
) -> Session {
  var session = Session.new(settings)
  for id in 1..dates {
    session.play(:add_or_remove_date(id, rng.below(41), rng.below(4)))
  }

  for _ in 0..steps {
    if selects and rng.below(12) == 0 { session.play(random_selection(edit rng)) }
    session.play(random_step(edit rng, dates))
  }

  session
}

test "long sessions agree with the model, and then settle" {
  dates = each(1, 3)
  var rng = random.new(each(0..100))
  settings = Settings {
    day_length: 40,
    coarse_step: 1 + rng.below(16),
    max_renders: 1 + rng.below(3),
  }

  var session = random_session(edit rng, settings, dates, steps: 300, selects: each(false, true))
  session.settle()
}

// A drag never reaches this bed.
const spared = 0

// Up to four frames, each with reaches of its own. Only the last is sure to see a render finish.
fn random_drag(edit rng: random.Rng, dates: Int, selects: Bool) -> List<Step> {
  var steps = List<Step>()
  for _ in 0..1 + rng.below(4) {
    for _ in 0..1 + rng.below(3) {
      light = if rng.below(2) == 0 { Light.sun } else { :shade }
      steps.push(
        :relight(rng.below(dates), 1 + rng.below(2), rng.below(44) - 2, rng.below(44) - 2, light)
      )
    }

    if selects and rng.below(2) == 0 { steps.push(random_selection(edit rng)) }
    steps.push(:update)
    if rng.below(3) == 0 { steps.push(:finish(u8(rng.below(256)))) }
  }

  steps + [:finish(0)]
}

test "a visible bed that a drag doesn't reach is resolved while the drag goes on" {
  dates = each(1, 3)
  selects = each(false, true)
  var rng = random.new(each(0..200))
  settings = Settings {
    day_length: 1 + rng.below(40),
    coarse_step: 1 + rng.below(16),
    max_renders: 1 + rng.below(3),
  }

  // The drag begins anywhere in a study, so earlier edits may have reached the spared bed.
  steps = rng.below(60)
  var session = random_session(edit rng, settings, dates, steps, selects)
  for id in 0..3 {
    if not session.beds.has(id) { session.add_or_remove(id) }
    is_visible = id == spared or rng.below(4) > 0
    if session.beds[id].is_visible != is_visible { session.flip_visibility(id) }
  }

  // That's time to give every minute of every bed a render, with a wasted one between each two, and
  // for each of the spared bed's renders to finish last.
  minutes = session.dates.values().sum(date => date.day_length)
  enough_rounds = (2 * session.beds.size + settings.max_renders) * minutes
  drag = random_drag(edit rng, dates, selects)
  for _ in 0..enough_rounds {
    for step in drag { session.play(step) }
    if session.is_resolved(spared) { break }
  }

  expect session.is_resolved(spared)
}

fn Session.is_resolved(self, bed: Int) -> Bool {
  @dates.all((date, _) => @director.totals_on(date, bed).unresolved == 0)
}
