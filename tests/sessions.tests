// Plays editing sessions against a Director, and against a plain model that keeps an entry for
// every minute. Renders finish in any order, and may be reported twice or after they were canceled.

import random
import /shade { Director, Reach, Request, Settings }
import /timeline { Light, Totals }

type SmallBedId = Int where 0 <= it <= 2
type SmallMinute = Int where -2 <= it <= 41
type SmallDay = Int where 0 <= it <= 40
type SmallStep = Int where 1 <= it <= 16
type Threads = Int where 1 <= it <= 3

type Step =
  | add_or_remove(SmallBedId)
  | flip_visibility(SmallBedId)
  | relight(SmallBedId, SmallMinute, SmallMinute, Light)
  | finish(u8)
  | finish_again(u8)
  | update

type Entry { truth: Light = :sun, sample: Light? = none, is_wanted: Bool, request: Int? = none }

// A reach, and how many updates came before it.
type PastReach { reach: Reach, moment: Int }

type PlainBed {
  is_visible: Bool,
  entries: List<Entry>,
  reaches: List<PastReach> = [],
  shown: Totals? = none,
}

// It's -1, which is before every moment, if no reach has covered the minute.
fn PlainBed.left_alone_since(self, minute: Int) -> Int {
  @reaches.last_where(past => past.reach.first <= minute <= past.reach.last)?.moment else -1
}

// Returns the first entry from `start` on, in one direction, that has a sample or wants one.
fn PlainBed.nearest(self, start: Int, direction: Int) -> Int? {
  var minute = start
  while @entries.get(minute) is some(entry) {
    if entry.sample is not none or entry.is_wanted { return minute }
    minute += direction
  }

  none
}

fn PlainBed.gap_around(self, minute: Int) -> Int {
  before = @nearest(minute - 1, -1) else panic("the day's first minute is coarse")
  after = @nearest(minute + 1, 1) else panic("the day's last minute is coarse")
  after - before
}

fn PlainBed.counted_light(self, minute: Int) -> Light? {
  before = try @entries[try @nearest(minute, -1)].sample
  after = try @entries[try @nearest(minute, 1)].sample
  if before == after { before } else { none }
}

fn PlainBed.totals(self) -> Totals {
  lights = List.filled_by(@entries.size, minute => @counted_light(minute))
  Totals {
    sunny: lights.count(light => light == Light.sun),
    shaded: lights.count(light => light == Light.shade),
    unresolved: lights.count(light => light is none),
  }
}

fn PlainBed.record(edit self, minute: Int, light: Light) {
  @entries[minute] = Entry { truth: @entries[minute].truth, sample: light, is_wanted: false }
  for direction in [-1, 1] {
    other = @nearest(minute + direction, direction) else continue
    if (other - minute).abs() > 1 and @entries[other].sample is some(seen) and seen != light {
      @entries[(minute + other) / 2].is_wanted = true
    }
  }
}

fn Entry.is_waiting(self) -> Bool { @is_wanted and @request is none }

// A render sees the garden as it was when it was requested.
type Render { request: Request, lights: List<Light> }

type Session {
  settings: Settings,
  director: Director,
  beds: Map<Int, PlainBed> = Map(),
  running: List<Render> = [],
  ended: List<Render> = [],
  updates: Int = 0,
  chosen_for_visible: Int = 0,
}

fn Session.new(settings: Settings) -> Session {
  var session = Session { settings, director: Director.new(settings) }
  for id in 0..2 { session.add_or_remove(id) }
  session
}

fn is_coarse(settings: Settings, minute: Int) -> Bool {
  minute % settings.coarse_step == 0 or minute + 1 == settings.day_length
}

fn Session.add_or_remove(edit self, id: Int) {
  if @beds.swap_remove(id) is not none {
    @director.remove_bed(id)
    return
  }

  entries =
    List.filled_by(@settings.day_length, at => Entry { is_wanted: is_coarse(@settings, at) })
  @beds[id] = PlainBed { is_visible: id != 1, entries }
  @director.add_bed(id, is_visible: id != 1)
}

fn Session.flip_visibility(edit self, id: Int) {
  edit bed = @beds.get(id) else return
  bed.is_visible = not bed.is_visible
  @director.set_visible(id, bed.is_visible)
}

fn Session.relight(edit self, reach: Reach, truth: Light) {
  edit bed = @beds.get(reach.bed) else return
  @director.report_edit(reach)
  bed.reaches.push(PastReach { reach, moment: @updates })

  all_minutes = List.filled_by(bed.entries.size, minute => minute)
  touched = all_minutes.filter(minute => reach.first <= minute <= reach.last)
  for minute in touched {
    is_middle = minute == touched[(touched.size - 1) / 2]
    bed.entries[minute] = Entry { truth, is_wanted: is_middle or is_coarse(@settings, minute) }
  }

  for minute in touched { expect bed.counted_light(minute) is none }
}

fn Session.finish(edit self, at: Int) {
  render = @running.remove(at)
  request = render.request
  var counted = 0
  for index, id in request.beds {
    edit bed = @beds.get(id) else continue
    if bed.entries[request.minute].request != request.id { continue }

    // A sample that counts still matches the garden, and it only adds to what was known.
    expect render.lights[index] == bed.entries[request.minute].truth
    before = bed.totals()
    bed.record(request.minute, render.lights[index])
    after = bed.totals()
    expect after.sunny >= before.sunny and after.shaded >= before.shaded
    expect after.unresolved < before.unresolved
    counted += 1
  }

  expect @director.report_render(request.id, render.lights) == counted
  @ended.push(render)
}

fn Session.has_waiting_bed(self, is_visible: Bool) -> Bool {
  @beds.any((_, bed) => {
    bed.is_visible == is_visible and bed.entries.any(entry => entry.is_waiting())
  })
}

// Visible beds go first, then coarse times, then the widest gap, and then the earliest minute.
// For the visible beds' even requests, being left alone longest outranks being coarse.
fn Session.next_minute(self) -> Int? {
  is_even = (@chosen_for_visible + 1) % 2 == 0
  var queue = List<(Bool, Int, Bool, Int, Int)>()
  for _, bed in @beds {
    for minute, entry in bed.entries {
      if not entry.is_waiting() { continue }
      is_fine = not is_coarse(@settings, minute)
      gap = if is_fine { bed.gap_around(minute) } else { 0 }
      since = if bed.is_visible and is_even { bed.left_alone_since(minute) } else { 0 }
      queue.push((not bed.is_visible, since, is_fine, -gap, minute))
    }
  }

  queue.min()?.4
}

fn Session.serves(self, request: Request, is_visible: Bool) -> Bool {
  @beds.any((_, bed) => {
    bed.is_visible == is_visible and bed.entries[request.minute].request == request.id
  })
}

fn Session.cancel(edit self, id: Int) {
  at = @running.find_where(render => render.request.id == id) else panic("it isn't running")
  render = @running.remove(at)
  expect not @serves(render.request, is_visible: true)
  for _, edit bed in @beds {
    edit entry = bed.entries[render.request.minute]
    if entry.request == id { entry.request = none }
  }

  @ended.push(render)
}

// `displaced` has the renders that this update canceled although a hidden bed still needed them.
fn Session.start(edit self, request: Request, displaced: [Request]) {
  expect (@running + @ended).all(render => render.request.id != request.id)
  is_for_visible = @has_waiting_bed(is_visible: true)
  expect @next_minute() == request.minute
  if is_for_visible { @chosen_for_visible += 1 }

  var lights = List<Light>()
  for id in request.beds {
    edit bed = @beds.get(id) else panic("the request lists an unknown bed")
    edit entry = bed.entries[request.minute]
    expect entry.is_waiting()
    entry.request = request.id
    lights.push(entry.truth)
  }

  expect @serves(request, is_for_visible)

  // Every bed that needs this minute shares the render, unless it has only just lost its own.
  for id, bed in @beds {
    if not bed.entries[request.minute].is_waiting() { continue }
    expect displaced.any(lost => lost.minute == request.minute and lost.beds.has(id))
  }

  @running.push(Render { request, lights })
}

fn Session.update(edit self) {
  update = @director.update()
  @updates += 1
  displaced = @running
    .map(render => render.request)
    .filter(request => update.canceled.has(request.id) and @serves(request, is_visible: false))

  for id in update.canceled { @cancel(id) }
  for request in update.requests { @start(request, displaced) }

  // A hidden bed's render only gives way to a visible bed's, and the newest goes first.
  for lost in displaced {
    expect @running.size == @settings.max_renders
    expect @running.all(render => {
      @serves(render.request, is_visible: true) or render.request.id < lost.id
    })
  }

  expect @running.size <= @settings.max_renders
  if @has_waiting_bed(true) or @has_waiting_bed(false) {
    expect @running.size == @settings.max_renders
  }

  for render in @running {
    expect @serves(render.request, is_visible: true)
      or (@serves(render.request, is_visible: false) and not @has_waiting_bed(is_visible: true))
  }

  for changed in update.totals {
    edit bed = @beds.get(changed.bed) else panic("the update lists an unknown bed")
    expect bed.shown != changed.totals
    bed.shown = changed.totals
  }

  for _, bed in @beds { expect bed.shown == bed.totals() }
}

fn Session.play(edit self, step: Step) {
  match step {
    :add_or_remove(id) => @add_or_remove(id)
    :flip_visibility(id) => @flip_visibility(id)
    :relight(bed, a, b, light) => @relight(Reach { bed, first: min(a, b), last: max(a, b) }, light)
    :finish(choice) => if not @running.is_empty() { @finish(Int(choice) % @running.size) }
    :finish_again(choice) => if not @ended.is_empty() {
      render = @ended[Int(choice) % @ended.size]
      expect @director.report_render(render.request.id, render.lights) == 0
    }
    :update => @update()
  }

  for id, bed in @beds { expect @director.totals(id) == bed.totals() }
}

// Lets the renders run until there are no more, and compares the totals with the garden itself.
fn Session.settle(edit self) {
  @play(:update)
  while not @running.is_empty() {
    @play(:finish(0))
    @play(:update)
  }

  expect @director.is_settled()
  for id, bed in @beds {
    totals = @director.totals(id)
    expect totals.sunny + totals.shaded == @settings.day_length

    spells = bed.entries.chunks_by(entry => entry.truth)
    if spells.all(spell => spell.size >= @settings.coarse_step) {
      expect totals.sunny == bed.entries.count(entry => entry.truth is :sun)
    }
  }
}

test "any session agrees with the model, and then settles" (
  day_length: SmallDay,
  coarse_step: SmallStep,
  max_renders: Threads,
  steps: List<Step>,
) {
  var session = Session.new(Settings { day_length, coarse_step, max_renders })
  for step in steps { session.play(step) }
  session.settle()
}

// Mostly renders and updates, so that edits meet studies at every depth of refinement.
fn random_step(edit rng: random.Rng) -> Step {
  match rng.below(40) {
    0 => :add_or_remove(rng.below(3))
    1..=2 => :flip_visibility(rng.below(3))
    3..=6 => {
      light = if rng.below(2) == 0 { Light.sun } else { :shade }
      :relight(rng.below(3), rng.below(44) - 2, rng.below(44) - 2, light)
    }
    7..=8 => :finish_again(u8(rng.below(256)))
    9..=26 => :finish(u8(rng.below(256)))
    else => :update
  }
}

test "long sessions agree with the model, and then settle" {
  var rng = random.new(each(0..100))
  settings = Settings {
    day_length: 40,
    coarse_step: 1 + rng.below(16),
    max_renders: 1 + rng.below(3),
  }

  var session = Session.new(settings)
  for _ in 0..300 { session.play(random_step(edit rng)) }
  session.settle()
}

// A drag never reaches this bed.
const spared = 0

// Up to four frames, each with reaches of its own. Only the last is sure to see a render finish.
fn random_drag(edit rng: random.Rng) -> List<Step> {
  var steps = List<Step>()
  for _ in 0..1 + rng.below(4) {
    for _ in 0..1 + rng.below(3) {
      light = if rng.below(2) == 0 { Light.sun } else { :shade }
      steps.push(:relight(1 + rng.below(2), rng.below(44) - 2, rng.below(44) - 2, light))
    }

    steps.push(:update)
    if rng.below(3) == 0 { steps.push(:finish(u8(rng.below(256)))) }
  }

  steps + [:finish(0)]
}

test "a visible bed that a drag doesn't reach is resolved while the drag goes on" {
  var rng = random.new(each(0..200))
  settings = Settings {
    day_length: 1 + rng.below(40),
    coarse_step: 1 + rng.below(16),
    max_renders: 1 + rng.below(3),
  }

  // The drag begins anywhere in a study, so earlier edits may have reached the spared bed.
  var session = Session.new(settings)
  for _ in 0..rng.below(60) { session.play(random_step(edit rng)) }
  for id in 0..3 {
    if not session.beds.has(id) { session.add_or_remove(id) }
    is_visible = id == spared or rng.below(4) > 0
    if session.beds[id].is_visible != is_visible { session.flip_visibility(id) }
  }

  // That's time to give every minute of every bed a render, with a wasted one between each two, and
  // for each of the spared bed's renders to finish last.
  enough_rounds = (2 * session.beds.size + settings.max_renders) * settings.day_length
  drag = random_drag(edit rng)
  for _ in 0..enough_rounds {
    for step in drag { session.play(step) }
    if session.director.totals(spared).unresolved == 0 { break }
  }

  expect session.director.totals(spared).unresolved == 0
}
