// One bed, with a study of its day on each date.

part of shade

type Study { timeline: Timeline, reported: Totals? = none }

type Bed { studies: Map<DateId, Study>, is_visible: Bool, reported_season: Totals? = none }

fn Study.new(day: Day) -> Study { Study { timeline: Timeline.new(day) } }

fn Bed.new(dates: Map<DateId, Date>, is_visible: Bool) -> Bed {
  claim result.is_visible == is_visible and result.follows(dates) and result.reported_season is none
  claim every _, study in result.studies { study.is_new() }

  var studies = Map<DateId, Study>()
  for id, date in dates { studies[id] = Study.new(date.day) }
  Bed { studies, is_visible }
}

fn Bed.awaits(self, request: Request) -> Bool {
  claim result == @has(request.date, Mark { minute: request.minute, stage: :asked(request.id) })

  @studies.get(request.date) is some(study) and study.timeline.awaits(request.minute, request.id)
}

// A minute that's due on a date.
data DatedNeed { date: DateId, need: Need }

// All of the shown date's work goes first. Then come the other dates' coarse times, a date at a
// time, and then their widest gap. With `oldest_first`, that only breaks a tie.
fn DatedNeed.outranks(self, rival: DatedNeed?, priority: Priority, shown: DateId) -> Bool {
  claim result == if rival is some(other) { @goes_before(other, priority, shown) } else { true }

  other = rival else return true
  if @date == other.date { return @need.outranks(other.need, priority) }
  if priority is :oldest_first and @need.last_reach != other.need.last_reach {
    return @need.last_reach < other.need.last_reach
  }

  if @date == shown or other.date == shown { return @date == shown }
  if @need.is_coarse != other.need.is_coarse { return @need.is_coarse }
  if @need.gap != other.need.gap { return @need.gap > other.need.gap }
  @date < other.date
}

fn Bed.most_urgent_need(self, priority: Priority, shown: DateId) -> DatedNeed? {
  claim (result is not none) == @is_waiting()
  claim if result is some(best) {
    @needs(best) and @has(best.date, Mark { minute: best.need.minute, stage: :due })
  }

  claim every other: DatedNeed {
    if @needs(other) {
      result is some(best) and not other.goes_before(best, priority, shown)
    }
  }

  var best: DatedNeed? = none
  for date, study in @studies {
    need = study.timeline.most_urgent_need(priority) else continue
    dated = DatedNeed { date, need }
    if dated.outranks(best, priority, shown) { best = dated }
  }

  best
}

// Adds the totals that are new or have changed to the list, as those of bed `id`.
fn Bed.collect_changed_totals(edit self, id: BedId, edit changed: List<BedTotals>) {
  for date, edit study in @studies {
    totals = study.timeline.totals()
    if study.reported == totals { continue }
    study.reported = totals
    changed.push(BedTotals { bed: id, totals, date })
  }
}

fn Bed.season(self, dates: Map<DateId, Date>, totals_of: fn(Study) -> Totals) -> Totals {
  var season = Totals { sunny: 0, shaded: 0, unresolved: 0 }
  for id, date in dates {
    totals = totals_of(@studies[id])
    season.sunny += totals.sunny * date.days
    season.shaded += totals.shaded * date.days
    season.unresolved += totals.unresolved * date.days
  }

  season
}
