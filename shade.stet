// Chooses which sun positions to render next while a designer edits a garden.
//
// The design program tells a Director what has happened, and then calls `update` to learn what to
// do about it. This file has those calls, and the rules that a Director keeps. Its parts are:
// - bed.stet, which has one bed's timelines.
// - requests.stet, which starts and cancels requests, and choice.stet, which says what's next.
// - lead.stet, which notices a drag over the selected bed.
// - changes.stet, which gathers the totals that an update lists.
// - memo.stet, which spares an update from looking at the dates that haven't changed.
// - terms/, which defines the words that the claims use, and proofs/, which has the lemmas.

// A panic would end the design program.
must only panic explicitly

part bed, changes, choice, lead, memo, requests, proofs/shade
part terms/garden, terms/samples, terms/reaches, terms/requests
part terms/order, terms/selection, terms/totals, terms/memo

import bitset { BitSet }
import ./calendar { DayCount, days_per_year }
import ./ledger { Entry, Ledger }
import ./library_copy { LibraryCopy }
import ./timeline {
  Batch, Day, DayLength, Light, Mark, Minute, Need, Positive, Priority, RequestId, Stage, Timeline,
  Totals, never_reached,
}

// The design program's own number for a planting bed.
pub type BedId = Int

pub type DateId = calendar.DateId

// A new Director has this date, and a call that names no date means it.
const default_date = 0

pub data Settings {
  // Minutes from sunrise to sunset on date 0, from 0 to 1440.
  day_length: Int,
  // Minutes between coarse samples. A spell of sun or shade that's shorter than this may be missed.
  coarse_step: Int,
  // How many requests may be in progress at once, which is usually the number of rendering threads.
  max_renders: Int,
}

// Why a call was refused. A refused call changes nothing.
pub type Problem =
  | bad_day_length
  | bad_coarse_step
  | bad_max_renders
  | duplicate_bed
  | unknown_bed
  | backward_reach
  | wrong_light_count
  // Only shade.hpp gives this, since a Light in C++ can be any byte.
  | bad_light
  // C sees each case as its position, so new ones go last.
  | bad_date
  | bad_day_count
  | duplicate_date
  | unknown_date
  | date_is_shown

// The times at which an edit may have changed the light on a bed, in minutes after sunrise. It
// includes both `first` and `last`, and may extend outside the day.
pub data Reach { bed: BedId, first: Int, last: Int }

// One sun position to render, and the beds to measure in it.
pub data Request { id: RequestId, minute: Minute, beds: List<BedId>, date: DateId = default_date }

pub data BedTotals { bed: BedId, totals: Totals, date: DateId = default_date }

// A bed's totals on each date, times the days that the date stands for, summed over the dates.
pub data BedSeason { bed: BedId, totals: Totals }

// What the design program should do next.
pub data Update {
  // The renders to stop. Each one's place is already given to a new request, if one was waiting.
  canceled: List<RequestId>,
  // The renders to start, in the order that they were chosen.
  requests: List<Request>,
  // Each bed's totals on each date where they're new since the last update, or have changed.
  totals: List<BedTotals>,
  // The beds whose seasons are new since the last update, or have changed.
  seasons: List<BedSeason> = [],
}

// `days` is how many days of the season the date stands for.
type Date { day: Day, days: DayCount }

// The study of one garden, on each of its dates.
pub type Director {
  coarse_step: Positive,
  max_renders: Positive,
  dates: Map<DateId, Date>,
  shown: DateId = default_date,
  beds: Map<BedId, Bed> = Map(),
  selected: BedId? = none,
  in_progress: List<Request> = [],
  next_request: RequestId = 1,
  // How many requests have been chosen for visible beds, including those that were canceled.
  visible_requests: Int = 0,
  // The batch that a reach is in if it's reported now.
  batch: Batch = 1,
  lead: Lead = :absent,
  memo: Memo = Memo {},
  maker: LibraryCopy,
}
  // **No call returns without checking which copy of the library made the Director.**
  claim every pub method { LibraryCopy.check called }
  // **Every bed is studied on every date.**
  claim every _, bed in @beds { bed.follows(@dates) }
  claim every id, date in @dates {
    0 <= id < days_per_year and date.day.coarse_step == @coarse_step
  }
  claim @dates.has(@shown)
  // **Nothing that's remembered is out of date.**
  claim @memo.has_true_heads(@beds) and @memo.has_true_told_dates(@beds, @dates)
  claim every method {
    @coarse_step == old @coarse_step and @max_renders == old @max_renders
  }
  claim every method except [add_date, remove_date, set_days] { identical(@dates, old @dates) }
  claim every method except [show_date] { @shown == old @shown }
  claim every method except [add_bed, remove_bed, set_visible] {
    every id: BedId { @beds.get(id)?.is_visible == (old @beds).get(id)?.is_visible }
  }
  // **The selected bed is in the garden.**
  claim if @selected is some(id) { @beds.has(id) }
  claim every method except [select_bed, clear_selection, remove_bed] { @selected == old @selected }
  claim @in_progress.size <= @max_renders
  claim @visible_requests >= 0
  claim every method except [update, request_for_visible_beds, start_request] {
    @visible_requests == old @visible_requests
  }
  // **A refused call changes nothing.**
  claim every method {
    if fails { identical(self, old self) }
  }
  // **No stale samples.** An edit leaves nothing seen or asked within its reach. After that, only a
  // request with a new id can be asked for there, and only its report can bring a sample.
  claim every request in @in_progress { request.id < @next_request }
  claim every method { asks_only_anew(old self, self) }
  claim every method except [report_render] { gains_no_sample(old self, self) }
  // **Samples are kept,** unless an edit reaches them or their bed or date is removed.
  claim every method except [report_edit, report_edit_on, remove_bed, remove_date] {
    gains_no_sample(self, old self)
  }
  // **The totals only improve** between edits.
  claim every method except [report_edit, report_edit_on, remove_bed, remove_date] {
    keeps_resolved(old self, self)
  }
  // **A minute is left alone until a reach covers it,** and a reach is newer than all those that
  // came before the last update.
  claim every method except [report_edit, report_edit_on, remove_bed, remove_date] {
    keeps_reach_batches(old self, self)
  }
  claim every method except [update] { @batch == old @batch }
  claim never_reached < @batch
  claim every method except [update, request_for_visible_beds, start_request] { @lead == old @lead }
  claim if @lead is :since(began) { began <= @batch }
  claim every _, bed in @beds {
    every date: DateId { none_is_after(bed.reach_batches(date), @batch) }
  }
  // Only an update changes what the caller was last told of a bed.
  claim every method except [update, collect_changed_totals, add_bed, remove_bed, remove_date] {
    keeps_told_totals(old self, self)
  }
  claim every method except [update, collect_changed_seasons, add_bed, remove_bed] {
    keeps_told_seasons(old self, self)
  }
  // **No work is lost.** Whatever a bed is waiting for is in progress, and a request only starts or
  // ends when the caller hears of it.
  claim every pub method except [update, report_render] { @in_progress == old @in_progress }
  claim every later, request in @in_progress {
    every earlier in 0..later { @in_progress[earlier].id < request.id }
  }
  claim every id: BedId {
    every date: DateId {
      every mark: Mark {
        if mark.stage is :asked(_) and @has(id, date, mark) {
          any request in @in_progress { request.will_answer(id, date, mark) }
        }
      }
    }
  }

export fn Director.new(settings: Settings) -> Director fails Problem {
  claim succeeds
    == (0 <= settings.day_length <= 1440
      and settings.coarse_step >= 1
      and settings.max_renders >= 1)

  claim if succeeds {
    result.dates.keys() == [0] and result.shown == 0 and result.dates[0].days == 1
  }

  claim if succeeds { result.dates[0].day.length == settings.day_length }
  claim if succeeds { result.coarse_step == settings.coarse_step }
  claim if succeeds { result.max_renders == settings.max_renders }
  claim if succeeds {
    result.visible_requests == 0 and result.selected is none and result.lead is :absent
  }

  length = DayLength.of(settings.day_length) else fail :bad_day_length
  coarse_step = Positive.of(settings.coarse_step) else fail :bad_coarse_step
  max_renders = Positive.of(settings.max_renders) else fail :bad_max_renders
  var dates = Map<DateId, Date>()
  dates[default_date] = Date { day: Day { length, coarse_step }, days: 1 }
  Director { coarse_step, max_renders, dates, maker: LibraryCopy.new() }
}

// Starts to study a bed, whose whole day is unresolved at first on every date.
export fn Director.add_bed(edit self, id: BedId, is_visible: Bool) fails Problem {
  claim fails == (old @beds).has(id)
  claim if succeeds {
    @beds[id].is_visible == is_visible
      and @told_season(id) is none
      and every date: DateId { @beds[id].is_new_on(date) }
  }

  claim changes_only(old self, self, id)

  @maker.check()
  if @beds.has(id) { fail :duplicate_bed }
  @beds[id] = Bed.new(@dates, is_visible)
  @memo.forget_all()
}

// Stops studying a bed. A request that lists it still needs a light for it, which isn't counted.
// If it was selected, none is now.
export fn Director.remove_bed(edit self, id: BedId) fails Problem {
  claim fails == not (old @beds).has(id)
  claim not @beds.has(id) and changes_only(old self, self, id)
  claim @selected == if old @selected == id { none } else { old @selected }

  @maker.check()
  _ = @beds.swap_remove(id) else fail :unknown_bed
  if @selected == id { @selected = none }
  @memo.forget_heads()
}

// Says whether the designer can see a bed. Its samples are kept either way.
export fn Director.set_visible(edit self, id: BedId, is_visible: Bool) fails Problem {
  claim fails == not (old @beds).has(id)
  claim if succeeds { @beds[id] == Bed { ..(old @beds)[id], is_visible } }
  claim changes_only(old self, self, id)

  @maker.check()
  edit bed = @beds.get(id) else fail :unknown_bed
  if bed.is_visible == is_visible { return }
  bed.is_visible = is_visible
  @memo.forget_heads()
}

// Says which bed the designer is waiting for, in place of any that was selected. Its minutes go
// before the other beds', though a hidden bed's never go before a visible one's.
export fn Director.select_bed(edit self, id: BedId) fails Problem {
  claim fails == not @beds.has(id)

  // **Selecting changes nothing else,** so it drops no sample and changes no total.
  claim if succeeds { identical(self, Director { ..old self, selected: id }) }

  @maker.check()
  if not @beds.has(id) { fail :unknown_bed }
  @selected = id
}

export fn Director.clear_selection(edit self) {
  claim identical(self, Director { ..old self, selected: none })

  @maker.check()
  @selected = none
}

// Starts to study every bed on another date, which has `day_length` minutes from sunrise to sunset
// and stands for `days` days of the season.
export fn Director.add_date(edit self, id: DateId, day_length: Int, days: Int) fails Problem {
  claim succeeds
    == (0 <= id <= 365
      and 0 <= day_length <= 1440
      and 0 <= days <= 366
      and not (old @dates).has(id))

  claim if succeeds {
    @dates[id].day.length == day_length and @dates[id].days == days
  }

  claim if succeeds {
    every _, bed in @beds { bed.is_new_on(id) }
  }

  claim changes_only_date(old self, self, id)

  @maker.check()
  if not 0 <= id < days_per_year { fail :bad_date }
  length = DayLength.of(day_length) else fail :bad_day_length
  day_count = DayCount.of(days) else fail :bad_day_count
  if @dates.has(id) { fail :duplicate_date }

  day = Day { length, coarse_step: @coarse_step }
  @dates[id] = Date { day, days: day_count }
  @memo.forget_date(id)
  for _, edit bed in @beds {
    invariant keeps_reach_batches(old self, self)
    invariant every other: BedId {
      every date: DateId {
        every mark: Mark {
          if mark.stage is not :due { @has(other, date, mark) == (old self).has(other, date, mark) }
        }
      }
    }

    invariant every other: BedId {
      if (old @beds).get(other) is some(was) {
        @beds.get(other) is some(now)
          and if _rest.has(other) {
            identical(now, was)
          } else {
            identical(now, Bed { ..was, timelines: now.timelines })
              and now.day(id) == day
              and now.is_new_on(id)
              and every date: DateId { date == id or agree_on(was, now, date) }
          }
      } else {
        not @beds.has(other)
      }
    }

    bed.add_date(id, day)
  }

  proof memo_stays_true(old self, @memo, @beds, @dates, id)
}

// Stops studying a date, and drops its samples. The next update cancels its renders, and one that's
// reported before then isn't counted. The shown date can't be removed.
export fn Director.remove_date(edit self, id: DateId) fails Problem {
  claim fails == (id == @shown or not (old @dates).has(id))
  claim if succeeds { not @dates.has(id) }
  claim changes_only_date(old self, self, id)

  @maker.check()
  if id == @shown { fail :date_is_shown }
  _ = @dates.swap_remove(id) else fail :unknown_date
  @memo.forget_date(id)
  for _, edit bed in @beds {
    invariant every other: BedId {
      if (old @beds).get(other) is some(was) {
        @beds.get(other) is some(now)
          and if _rest.has(other) { identical(now, was) } else { drops_date(was, now, id) }
      } else {
        not @beds.has(other)
      }
    }

    bed.remove_date(id)
  }

  proof memo_stays_true(old self, @memo, @beds, @dates, id)
}

// Changes how many days of the season a date stands for. It's studied even if that's none.
export fn Director.set_days(edit self, id: DateId, days: Int) fails Problem {
  claim succeeds == (0 <= days <= 366 and (old @dates).has(id))
  claim if succeeds { @dates.get(id)?.days == days }
  claim identical(self, Director { ..old self, dates: @dates, memo: @memo })
  claim changes_only_date(old self, self, id) and @dates.get(id)?.day == (old @dates).get(id)?.day

  @maker.check()
  day_count = DayCount.of(days) else fail :bad_day_count
  edit date = @dates.get(id) else fail :unknown_date
  date.days = day_count
  @memo.forget_told(id)
}

// Says which date the designer is looking at, so that its work goes before the other dates'.
export fn Director.show_date(edit self, id: DateId) fails Problem {
  claim fails == not @dates.has(id)
  claim if succeeds { identical(self, Director { ..old self, shown: id }) }

  @maker.check()
  if not @dates.has(id) { fail :unknown_date }
  @shown = id
}

// The same as `report_edit_on`, for date 0.
export fn Director.report_edit(edit self, reach: Reach) fails Problem {
  claim fails == (reach.first > reach.last or not (old @beds).has(reach.bed) or not @dates.has(0))
  claim if succeeds { applies_reach(old self, self, 0, reach) }

  @report_edit_on(default_date, reach)
}

// Reports where an edit's shadow reaches. Call it for each date, bed and span of time that the edit
// may have affected, which covers where the shadow was as well as where it is now.
export fn Director.report_edit_on(edit self, date: DateId, reach: Reach) fails Problem {
  claim fails
    == (reach.first > reach.last or not (old @beds).has(reach.bed) or not @dates.has(date))
  claim if succeeds { applies_reach(old self, self, date, reach) }

  // To reach a selected bed that has a lead is to drag over it.
  claim every minute in 0..@day_length(date) {
    if succeeds and @lead is :since(_) and @selected is some(id) and reach.touches(id, minute) {
      @is_dragged()
    }
  }

  @maker.check()
  if reach.first > reach.last { fail :backward_reach }
  edit bed = @beds.get(reach.bed) else fail :unknown_bed
  if not @dates.has(date) { fail :unknown_date }
  bed.forget(date, reach.first, reach.last, @batch)
  @memo.forget_date(date)
  proof memo_stays_true(old self, @memo, @beds, @dates, date)
}

// Reports a finished render, with one light for each of the request's beds, in the same order.
// Returns how many of those samples were counted. A request that isn't in progress counts for none.
export fn Director.report_render(edit self, id: RequestId, lights: [Light]) -> Int fails Problem {
  claim fails
    == any request in old @in_progress { request.id == id and request.beds.size != lights.size }

  claim if succeeds {
    every request: Request {
      @in_progress.has(request) == ((old @in_progress).has(request) and request.id != id)
    }
  }

  // **The study moves on.** Each bed that was waiting for this render gains its minute.
  claim every bed: BedId {
    every date: DateId {
      every minute: Minute {
        if succeeds and (old self).has(bed, date, Mark { minute, stage: :asked(id) }) {
          @has_sample(bed, date, minute)
            and @is_resolved(bed, date, minute)
            and not (old self).is_resolved(bed, date, minute)
        }
      }
    }
  } by {
    awaited_is_unresolved(old self, bed, date, minute, id)
    sample_is_resolved(self, bed, date, minute)
  }

  // **A sample only counts for its request's date.** It's the light that was reported for its bed,
  // which was still waiting for it.
  claim every bed: BedId {
    every date: DateId {
      every mark: Mark {
        if mark.stage is :seen(light) and is_gained(old self, self, bed, date, mark) {
          (old self).has(bed, date, Mark { minute: mark.minute, stage: :asked(id) })
            and any request in old @in_progress {
              request.id == id and request.date == date and reports(request, lights, bed, light)
            }
        }
      }
    }
  }

  @maker.check()
  at = @in_progress.find_where(request => request.id == id) else return 0
  if lights.size != @in_progress[at].beds.size { fail :wrong_light_count }

  request = @in_progress.remove(at)
  @memo.forget_date(request.date)
  spec awaited = Mark { minute: request.minute, stage: :asked(id) }
  var counted = 0
  for index, bed_id in request.beds {
    invariant every done in request.beds[..index] { not @has(done, request.date, awaited) }

    invariant every bed: BedId {
      every date: DateId {
        every mark: Mark {
          if mark.stage is :seen(light) and is_gained(old self, self, bed, date, mark) {
            (old self).has(bed, date, Mark { minute: mark.minute, stage: :asked(id) })
              and date == request.date
              and reports(request, lights, bed, light)
          }
        }
      }
    }

    invariant every bed: BedId {
      every date: DateId {
        every mark: Mark {
          if mark.stage is :asked(_) { not is_gained(old self, self, bed, date, mark) }
        }
      }
    }

    invariant every bed: BedId {
      if (old self).has(bed, request.date, awaited) {
        @has(bed, request.date, awaited) or @has_sample(bed, request.date, request.minute)
      }
    }

    invariant differ_only_on(old @beds, @beds, request.date)

    // Recording one sample never drops another.
    invariant gains_no_sample(self, old self)

    edit bed = @beds.get(bed_id) else continue
    if bed.record(request, lights[index]) { counted += 1 }
  }

  proof memo_stays_true(old self, @memo, @beds, @dates, request.date)
  counted
}

// Returns what to do about all that has been reported since the last update.
export fn Director.update(edit self) -> Update {
  claim terminates
  claim @batch == old @batch + 1

  // The requests in progress are the ones that the caller has been told to run.
  claim accounts_for_requests(old self, self, result.canceled, result.requests)

  // A render that no bed can count is canceled, and one that a visible bed is waiting for never is.
  claim @awaits_every_render() and keeps_visible_renders(old self, self)
  claim displaces_only_if_needed(old self, self)

  // **Visible beds first.** Hidden ones get every place that's left.
  claim @puts_visible_beds_first()
  claim if @has_waiting_bed(is_visible: false) { @in_progress.size == @max_renders }

  // **A drag can't take every render.** While a visible bed waits for a minute, no two requests in
  // a row go to minutes that were reached more recently, whether they're in one update or two.
  // Only a selected bed is let off, and just until it's reached again.
  claim if @has_waiting_bed(is_visible: true) {
    @visible_requests == old @visible_requests + result.requests.size
  }

  claim honors_turns(old self, self, result.requests)

  // **The selected bed isn't kept waiting** by a new request that's no use to it, outside a drag.
  claim honors_selection(old self, self, result.requests)

  // It never stops asking while any minute is unresolved.
  claim if @in_progress.is_empty() {
    every _, bed in @beds { bed.is_fully_seen() }
  }

  // **The totals add up.**
  claim every entry in result.totals { @has_totals(entry.bed, entry.date, entry.totals) }
  claim every entry in result.seasons { @has_season(entry.bed, entry.totals) }

  // A caller that keeps the totals that it's sent is never left with old ones.
  claim has_told_totals(old self, self, result.totals)
  claim every id: BedId {
    if @beds.has(id) { has_told_season(old self, self, result.seasons, id) }
  }

  @maker.check()
  @batch += 1
  var canceled = @cancel_useless_requests()
  spec begun = self
  var requests = @request_for_visible_beds(edit canceled)
  spec served = self
  spec for_visible = requests
  @request_for_hidden_beds(edit requests)

  totals = @collect_changed_totals()
  spec counted = self
  seasons = @collect_changed_seasons()

  proof renders_stay_awaited(old self, begun)
  proof turns_stay_honored(old self, begun, served, self, for_visible, requests)
  proof seasons_stay_told(old self, counted, self, seasons)
  proof idle_is_fully_seen(self)
  Update { canceled, requests, totals, seasons }
}

// The same as `totals_on`, for date 0.
export fn Director.totals(self, id: BedId) -> Totals fails Problem {
  claim succeeds == (@beds.has(id) and @dates.has(0))
  claim if succeeds { @has_totals(id, 0, result) }

  @totals_on(default_date, id)
}

export fn Director.totals_on(self, date: DateId, id: BedId) -> Totals fails Problem {
  claim succeeds == (@beds.has(id) and @dates.has(date))
  claim if succeeds { @has_totals(id, date, result) }

  @maker.check()
  bed = @beds.get(id) else fail :unknown_bed
  timeline = bed.timelines.get(date) else fail :unknown_date
  timeline.totals()
}

// Returns a bed's totals on each date, times the days that it stands for, summed over the dates.
export fn Director.season(self, id: BedId) -> Totals fails Problem {
  claim succeeds == @beds.has(id)

  // **A season agrees with its dates,** and adds up to the season's length.
  claim if succeeds { @has_season(id, result) }

  @maker.check()
  bed = @beds.get(id) else fail :unknown_bed
  proof dates_fit_in_a_year(self)
  bed.season(@dates)
}

// **A season's sunny and shaded minutes never go down** between changes to the garden or the dates.
// Director claims what this requires of every other call.
pub proof fn season_only_improves(
  before: Director,
  after: Director,
  id: BedId,
  was: Totals,
  now: Totals,
) {
  require keeps_resolved(before, after) and identical(before.dates, after.dates)
  require before.has_season(id, was) and after.has_season(id, now)
  claim was.sunny <= now.sunny and was.shaded <= now.shaded

  weighted_minutes_only_grow(before, after, id, :sun)
  weighted_minutes_only_grow(before, after, id, :shade)
}

// Returns whether every minute of every bed is resolved, on every date.
export fn Director.is_settled(self) -> Bool {
  claim result == every _, bed in @beds { bed.is_fully_seen() }

  @maker.check()
  @beds.all((_, bed) => bed.timelines.all((_, timeline) => timeline.totals().unresolved == 0))
}
