// What updates have worked out about each date, so that the next one only has to look at the beds
// on the dates that have changed. Each change forgets only what it could have made untrue, since
// whatever is forgotten costs the next update a look at every bed.

part of shade

// The visible beds or the hidden ones, on one date, in one order.
data Queue { date: DateId, is_visible: Bool, priority: Priority }

type Memo {
  // The most urgent need of each queue that has been searched.
  heads: Map<Queue, Need?> = Map(),
  // The dates on which the caller has been told every bed's totals, so the ledgers are up to date.
  told_dates: BitSet = BitSet.new(),
}

// For a new bed. It has needs on every date, and the caller has been told none of its totals.
fn Memo.forget_all(edit self) { self = Memo {} }

// For a bed that's removed, shown or hidden. That changes the queues on every date, but it leaves
// no totals to tell.
fn Memo.forget_heads(edit self) { @heads.clear() }

// For a date that stands for a new number of days. The ledgers have to weigh it again, but its
// needs are the same.
fn Memo.forget_told(edit self, date: DateId) { @told_dates.remove(date) }

// For a date that's added or removed, or on which any bed's timeline has changed.
fn Memo.forget_date(edit self, date: DateId) {
  claim forgets(old self, self, date)

  for is_visible in [true, false] {
    for priority in Priority.all { @heads.swap_remove(Queue { date, is_visible, priority }) }
  }

  @told_dates.remove(date)
}

fn Memo.note_told(edit self, dates: Map<DateId, Date>) {
  proved require every date, _ in dates { 0 <= date < days_per_year }
  claim identical(@heads, old @heads)
  claim every date, _ in dates { @told_dates.has(date) }
  claim every date: DateId {
    if (old @told_dates).has(date) { @told_dates.has(date) }
  }

  for date, _ in dates { @told_dates.add(date) }
}

fn Memo.head(edit self, queue: Queue, beds: Map<BedId, Bed>) -> Need? {
  proved require @has_true_heads(beds)
  claim @has_true_heads(beds) and identical(@told_dates, old @told_dates)
  claim queue.has_head(beds, result)

  if @heads.get(queue) is some(head) { return head }
  head = queue.head(beds)
  @heads[queue] = head
  head
}

fn Queue.head(self, beds: Map<BedId, Bed>) -> Need? {
  claim @has_head(beds, result)

  var best: Need? = none
  for _, bed in beds {
    // No bed that has been looked at has a more urgent need than the best so far.
    invariant every id, done in beds {
      every other: Need {
        if not _rest.has(id) and @has_need_of(done, other) {
          best is some(need) and not other.goes_before(need, @priority)
        }
      }
    }

    // And that one is a real bed's.
    invariant if best is some(need) {
      any _, owner in beds { @has_need_of(owner, need) }
    }

    if bed.is_visible != @is_visible { continue }
    timeline = bed.timelines.get(@date) else continue
    need = timeline.most_urgent_need(@priority) else continue
    if need.outranks(best, @priority) { best = need }
  }

  best
}
