// One bed's day: the minutes that have been sampled or have to be, and the totals that follow.

const minutes_per_day = 24 * 60

// Minutes from sunrise to sunset. It's 0 in a polar night.
pub type DayLength = Int where 0 <= it <= minutes_per_day

// A time of day, in whole minutes after sunrise.
pub type Minute = Int where 0 <= it < minutes_per_day

pub type Positive = Int where it >= 1
pub type RequestId = Int

// How a bed is lit at one time of day.
pub type Light = sun | shade

// How a bed spends the day, in minutes.
pub data Totals { sunny: Int, shaded: Int, unresolved: Int }

pub data Day { length: DayLength, coarse_step: Positive }

// The day's last minute is always a coarse time, so that every other minute lies between two.
pub fn Day.is_coarse(self, minute: Minute) -> Bool {
  minute % @coarse_step == 0 or minute == @length - 1
}

pub type Stage = due | asked(RequestId) | seen(Light)

// A minute that has a sample, or needs one.
pub data Mark { minute: Minute, stage: Stage }

// The marks are in order of time. The minutes between two marks are resolved only if both were seen
// in the same light.
pub type Timeline { pub readonly day: Day, pub readonly marks: List<Mark> }

pub fn Timeline.new(day: Day) -> Timeline {
  var marks = List<Mark>()
  for minute in 0..day.length {
    if day.is_coarse(minute) { marks.push(Mark { minute, stage: :due }) }
  }

  Timeline { day, marks }
}

// Drops the samples and requests from `first` to `last`, and makes the coarse times there due
// again. The middle is due too. Otherwise a new shadow that falls between two sunny samples would
// never be looked for, and its minutes would still count as sunny.
pub fn Timeline.forget(edit self, first: Minute, last: Minute) {
  require first <= last < @day.length

  middle = (first + last) / 2
  var marks = copy @marks[..@position(first)]
  for minute in first..last + 1 {
    if @day.is_coarse(minute) or minute == middle { marks.push(Mark { minute, stage: :due }) }
  }

  marks.extend(@marks[@position(last + 1)..])
  @marks = marks
}

// Returns where the mark for this minute is, or would go.
fn Timeline.position(self, minute: Int) -> Size {
  @marks.partition_point(mark => mark.minute < minute)
}

fn Timeline.find(self, mark: Mark) -> Size? {
  at = @position(mark.minute)
  if at < @marks.size and @marks[at] == mark { at } else { none }
}

// A minute that's due. `gap` is the distance between the marks on either side of it, and is 0 for a
// coarse time.
pub data Need { minute: Minute, is_coarse: Bool, gap: Int }

// Coarse times go first, from morning to evening. After them the widest gap goes first, since its
// sample resolves the most minutes.
pub fn Need.outranks(self, rival: Need?) -> Bool {
  other = rival else return true
  if @is_coarse != other.is_coarse { return @is_coarse }
  if @gap != other.gap { return @gap > other.gap }
  @minute < other.minute
}

pub fn Timeline.most_urgent_need(self) -> Need? {
  var best: Need? = none
  for at, mark in @marks {
    if mark.stage is not :due { continue }
    if @day.is_coarse(mark.minute) { return Need { minute: mark.minute, is_coarse: true, gap: 0 } }

    gap = @marks[at + 1].minute - @marks[at - 1].minute
    need = Need { minute: mark.minute, is_coarse: false, gap }
    if need.outranks(best) { best = need }
  }

  best
}

pub fn Timeline.awaits(self, minute: Minute, request: RequestId) -> Bool {
  @find(Mark { minute, stage: :asked(request) }) is not none
}

// Assigns this minute to a request, if it's due. Returns whether it was.
pub fn Timeline.ask(edit self, minute: Minute, request: RequestId) -> Bool {
  at = @find(Mark { minute, stage: :due }) else return false
  @marks[at].stage = :asked(request)
  true
}

// Makes this minute due again, if it's waiting for that request.
pub fn Timeline.withdraw(edit self, minute: Minute, request: RequestId) {
  at = @find(Mark { minute, stage: :asked(request) }) else return
  @marks[at].stage = :due
}

// Counts a sample, if this minute is waiting for that request. Returns whether it was.
pub fn Timeline.record(edit self, minute: Minute, request: RequestId, light: Light) -> Bool {
  at = @find(Mark { minute, stage: :asked(request) }) else return false
  @marks[at].stage = :seen(light)

  // The later side goes first, since an insertion moves the marks after it.
  if at + 1 < @marks.size and bisection(@marks[at], @marks[at + 1]) is some(mark) {
    @marks.insert(at + 1, mark)
  }

  if at > 0 and bisection(@marks[at - 1], @marks[at]) is some(mark) { @marks.insert(at, mark) }
  true
}

// Returns the minute to sample next, if the light changes at an unknown time between two marks.
fn bisection(earlier: Mark, later: Mark) -> Mark? {
  :seen(before) = earlier.stage else return none
  :seen(after) = later.stage else return none
  if before == after or later.minute - earlier.minute < 2 { return none }
  Mark { minute: (earlier.minute + later.minute) / 2, stage: :due }
}

pub fn Timeline.totals(self) -> Totals {
  sunny = @minutes_in(:sun)
  shaded = @minutes_in(:shade)
  Totals { sunny, shaded, unresolved: @day.length - sunny - shaded }
}

fn Timeline.minutes_in(self, light: Light) -> Int {
  var minutes = 0
  for at, mark in @marks {
    if mark.stage != :seen(light) { continue }
    next_agrees = at + 1 < @marks.size and @marks[at + 1].stage == :seen(light)
    minutes += if next_agrees { @marks[at + 1].minute - mark.minute } else { 1 }
  }

  minutes
}
