fn hourly(length: DayLength) -> Timeline { Timeline.new(Day { length, coarse_step: 60 }) }

fn Timeline.due_minutes(self) -> List<Minute> {
  @marks.filter(mark => mark.stage is :due).map(mark => mark.minute)
}

fn Timeline.sample(edit self, minute: Minute, light: Light) {
  expect @ask(minute, 1)
  expect @record(minute, 1, light)
}

// Samples until nothing is due, with shade from `first` to `last`. Returns how many samples it
// took.
fn Timeline.settle(edit self, first: Int, last: Int) -> Int {
  var samples = 0
  while @due_minutes().first() is some(minute) {
    @sample(minute, if first <= minute <= last { :shade } else { :sun })
    samples += 1
  }

  samples
}

test "a day starts with its coarse times due, and nothing resolved" {
  expect hourly(200).due_minutes() == [0, 60, 120, 180, 199]
  expect hourly(121).due_minutes() == [0, 60, 120]
  expect hourly(1).due_minutes() == [0]
  expect hourly(200).totals() == Totals { sunny: 0, shaded: 0, unresolved: 200 }
}

test "a long day starts with a sample for each step, and one for its end" {
  day = Day { length: each(984, 1439, 1440), coarse_step: each(1, 2, 7, 30, 60, 720, 1439, 1440) }
  var expected = List<Minute>()
  for minute in 0..day.length by day.coarse_step { expected.push(minute) }
  _ = expected.push_unique(day.length - 1)
  expect Timeline.new(day).due_minutes() == expected
}

test "a polar night needs no samples" {
  expect hourly(0).due_minutes().is_empty()
  expect hourly(0).totals() == Totals { sunny: 0, shaded: 0, unresolved: 0 }
}

test "two samples that agree resolve the minutes between them" {
  var timeline = hourly(121)
  timeline.sample(0, :sun)
  timeline.sample(60, :sun)
  expect timeline.totals() == Totals { sunny: 61, shaded: 0, unresolved: 60 }
  expect timeline.due_minutes() == [120]
}

test "a change of light on either side of a sample is bisected" {
  var timeline = hourly(121)
  timeline.sample(0, :sun)
  timeline.sample(120, :sun)
  timeline.sample(60, :shade)
  expect timeline.totals() == Totals { sunny: 2, shaded: 1, unresolved: 118 }
  expect timeline.due_minutes() == [30, 90]
}

test "a sample counts once, and only for the request that it was assigned to" {
  var timeline = hourly(121)
  expect not timeline.record(60, 1, :sun)
  expect not timeline.ask(59, 1)
  expect timeline.ask(60, 1)
  expect not timeline.ask(60, 2)
  expect not timeline.record(60, 2, :sun)
  expect timeline.record(60, 1, :shade)
  expect not timeline.record(60, 1, :sun)
  expect timeline.totals() == Totals { sunny: 0, shaded: 1, unresolved: 120 }
}

test "a shadow as long as the coarse step is found to the minute, wherever it falls" {
  first = each(0..=240)
  var timeline = hourly(300)
  samples = timeline.settle(first, first + 59)
  expect timeline.totals() == Totals { sunny: 240, shaded: 60, unresolved: 0 }
  expect samples <= 6 + 2 * 6  // The coarse times, and six halvings of an hour for each edge.
}
