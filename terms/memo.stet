// Terms for the memo being true, and for the changes that leave it so.

part of shade

spec fn Queue.has_need_of(self, bed: Bed, need: Need) -> Bool {
  bed.is_visible == @is_visible and bed.needs(DatedNeed { date: @date, need })
}

// One of the queue's beds needs `head`, and none has a more urgent need.
spec fn Queue.has_head(self, beds: Map<BedId, Bed>, head: Need?) -> Bool {
  opaque
  (if head is some(need) {
    any _, bed in beds { @has_need_of(bed, need) }
  } else {
    true
  })
    and every _, bed in beds {
      every other: Need {
        if @has_need_of(bed, other) {
          head is some(need) and not other.goes_before(need, @priority)
        }
      }
    }
}

spec fn Memo.has_true_heads(self, beds: Map<BedId, Bed>) -> Bool {
  opaque
  every queue, head in @heads { queue.has_head(beds, head) }
}

spec fn Memo.has_true_told_dates(self, beds: Map<BedId, Bed>, dates: Map<DateId, Date>) -> Bool {
  opaque
  every id, date in dates {
    if @told_dates.has(id) {
      every _, bed in beds { bed.is_told_on(id, date.days) }
    }
  }
}

// Nothing is left of that date, and nothing has been added.
spec fn forgets(before: Memo, after: Memo, date: DateId) -> Bool {
  (every queue, head in after.heads {
    queue.date != date and before.heads.get(queue) == some(head)
  })
    and every other: DateId {
      if after.told_dates.has(other) { other != date and before.told_dates.has(other) }
    }
}

// The same beds are visible and hidden, and on every other date they're as they were.
spec fn differ_only_on(before: Map<BedId, Bed>, after: Map<BedId, Bed>, date: DateId) -> Bool {
  every id: BedId {
    if before.get(id) is some(was) {
      after.get(id) is some(now)
        and now.is_visible == was.is_visible
        and agree_except(was, now, date)
        and every other: DateId {
          other == date or now.ledger.entries.get(other) == was.ledger.entries.get(other)
        }
    } else {
      not after.has(id)
    }
  }
}
