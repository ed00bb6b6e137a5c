// Gathers the totals and seasons that have changed since the caller was last told of them.

part of shade

fn Director.collect_changed_totals(edit self) -> List<BedTotals> {
  claim every entry in result { @has_totals(entry.bed, entry.date, entry.totals) }
  claim has_told_totals(old self, self, result)
  claim every date, _ in @dates { @memo.told_dates.has(date) }
  claim changes_only_bookkeeping(old self, self)
  claim has_same_work(old self, self)

  untold = @dates.filter((date, _) => not @memo.told_dates.has(date))
  prove every date: DateId {
    untold.get(date) == if @memo.told_dates.has(date) { none } else { @dates.get(date) }
  }

  prove every _, bed in @beds {
    every date, found in @dates { untold.has(date) or bed.is_told_on(date, found.days) }
  }

  var changed = List<BedTotals>()
  for id, edit bed in @beds {
    invariant every other: BedId {
      if _rest.has(other) { identical(@beds.get(other), (old @beds).get(other)) }
    }

    invariant every other: BedId {
      every date: DateId {
        if @beds.has(other) and not _rest.has(other) and @dates.has(date) {
          has_told(old self, self, changed, other, date)
        }
      }
    }

    invariant every other, done in @beds {
      if not _rest.has(other) {
        every date, found in @dates { done.is_told_on(date, found.days) }
      }
    }

    invariant every entry in changed {
      not _rest.has(entry.bed) and @has_totals(entry.bed, entry.date, entry.totals)
    }

    bed.collect_changed_totals(id, untold, edit changed)
  }

  @memo.note_told(untold)
  proof heads_outlast_telling(old self, @beds)
  proof bookkeeping_changes_no_work(old self, self)
  changed
}

fn Director.collect_changed_seasons(edit self) -> List<BedSeason> {
  proved require every date, _ in @dates { @memo.told_dates.has(date) }
  claim every entry in result { @has_season(entry.bed, entry.totals) }
  claim every id: BedId {
    if @beds.has(id) { has_told_season(old self, self, result, id) }
  }

  claim changes_only_bookkeeping(old self, self)
  claim has_same_work(old self, self)

  var changed = List<BedSeason>()
  for id, edit bed in @beds {
    invariant every other: BedId {
      if _rest.has(other) { identical(@beds.get(other), (old @beds).get(other)) }
    }

    invariant every other: BedId {
      if @beds.has(other) and not _rest.has(other) {
        has_told_season(old self, self, changed, other)
      }
    }

    proof ledger_has_season(bed, @dates)
    totals = bed.ledger.weighted_sum
    if bed.told_season == totals { continue }
    bed.told_season = totals
    changed.push(BedSeason { bed: id, totals })
  }

  proof bookkeeping_changes_no_work(old self, self)
  changed
}
