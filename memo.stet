// What updates have worked out about each date, so that the next one only has to look at the beds
// on the dates that have changed.

part of shade

// The visible beds or the hidden ones, on one date, in one order.
data Queue { date: DateId, is_visible: Bool, priority: Priority }

type Memo {
  // The most urgent need of each queue that has been searched.
  heads: Map<Queue, Need?> = Map(),
  // The dates on which the caller has been told every bed's totals, so the ledgers are up to date.
  told_dates: BitSet = BitSet.new(),
}

// Call this whenever a date, or any bed's timeline on it, has changed.
fn Memo.forget(edit self, date: DateId) {
  claim forgets(old self, self, date)

  for is_visible in [true, false] {
    for priority in Priority.all { @heads.swap_remove(Queue { date, is_visible, priority }) }
  }

  @told_dates.remove(date)
}

fn Memo.note_told(edit self, dates: Map<DateId, Date>) {
  proved require every date, _ in dates { 0 <= date < days_per_year }
  claim identical(@heads, old @heads)
  claim every date, _ in dates { @told_dates.has(date) }
  claim every date: DateId {
    if (old @told_dates).has(date) { @told_dates.has(date) }
  }

  for date, _ in dates { @told_dates.add(date) }
}

fn Memo.head(edit self, queue: Queue, beds: Map<BedId, Bed>) -> Need? {
  proved require @has_true_heads(beds)
  claim @has_true_heads(beds) and identical(@told_dates, old @told_dates)
  claim queue.has_head(beds, result)

  if @heads.get(queue) is some(head) { return head }
  head = queue.head(beds)
  @heads[queue] = head
  head
}

fn Queue.head(self, beds: Map<BedId, Bed>) -> Need? {
  claim @has_head(beds, result)

  var best: Need? = none
  for _, bed in beds {
    // No bed that has been looked at has a more urgent need than the best so far.
    invariant every id, done in beds {
      every other: Need {
        if not _rest.has(id) and @has_need_of(done, other) {
          best is some(need) and not other.goes_before(need, @priority)
        }
      }
    }

    // And that one is a real bed's.
    invariant if best is some(need) {
      any _, owner in beds { @has_need_of(owner, need) }
    }

    if bed.is_visible != @is_visible { continue }
    timeline = bed.timelines.get(@date) else continue
    need = timeline.most_urgent_need(@priority) else continue
    if need.outranks(best, @priority) { best = need }
  }

  best
}
