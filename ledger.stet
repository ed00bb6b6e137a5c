// The totals that the caller was last told of one bed on each date, and what they add up to.

import ./calendar { DateId, DayCount, days_per_year }
import ./timeline { Totals, minutes_per_day }

pub data Entry { totals: Totals, days: DayCount }

pub type Ledger {
  pub readonly entries: Map<DateId, Entry> = Map(),
  // Each entry's totals times its days. It's the bed's season whenever every entry is up to date.
  pub readonly weighted_sum: Totals = Totals { sunny: 0, shaded: 0, unresolved: 0 },
}
  claim @weighted_sum.sunny == @entries.values().sum(entry => entry.totals.sunny * entry.days)
  claim @weighted_sum.shaded == @entries.values().sum(entry => entry.totals.shaded * entry.days)
  claim @weighted_sum.unresolved
    == @entries.values().sum(entry => entry.totals.unresolved * entry.days)
  claim every date, entry in @entries { 0 <= date < days_per_year and fits_in_a_day(entry.totals) }

pub spec fn fits_in_a_day(totals: Totals) -> Bool {
  0 <= totals.sunny <= minutes_per_day
    and 0 <= totals.shaded <= minutes_per_day
    and 0 <= totals.unresolved <= minutes_per_day
}

pub fn Ledger.new() -> Ledger {
  claim result.entries.is_empty()

  Ledger {}
}

// Returns whether the date's totals are new or have changed.
pub fn Ledger.put(edit self, date: DateId, entry: Entry) -> Bool {
  proved require 0 <= date < days_per_year and fits_in_a_day(entry.totals)
  claim result == ((old @entries).get(date)?.totals != entry.totals)
  claim @entries.get(date) == entry
  claim every other: DateId {
    other == date or @entries.get(other) == (old @entries).get(other)
  }

  proof sum_fits_in_a_year(self)
  replaced = @entries.put(date, entry)
  if replaced is some(was) { add(edit @weighted_sum, was.totals, -was.days) }
  add(edit @weighted_sum, entry.totals, entry.days)
  replaced?.totals != entry.totals
}

pub fn Ledger.remove(edit self, date: DateId) {
  claim not @entries.has(date)
  claim every other: DateId {
    other == date or @entries.get(other) == (old @entries).get(other)
  }

  if @entries.swap_remove(date) is some(was) { add(edit @weighted_sum, was.totals, -was.days) }
}

inline fn add(edit sum: Totals, totals: Totals, days: Int) {
  sum.sunny += totals.sunny * days
  sum.shaded += totals.shaded * days
  sum.unresolved += totals.unresolved * days
}

proof fn sum_fits_in_a_year(ledger: Ledger) {
  spec most = days_per_year * days_per_year * minutes_per_day
  claim 0 <= ledger.weighted_sum.sunny <= most
  claim 0 <= ledger.weighted_sum.shaded <= most
  claim 0 <= ledger.weighted_sum.unresolved <= most

  pigeonhole_in_range(ledger.entries.keys(), date => date, 0, days_per_year)
  spec all = ledger.entries.values()
  sum_bounds(all, entry => entry.totals.sunny * entry.days, 0, days_per_year * minutes_per_day)
  sum_bounds(all, entry => entry.totals.shaded * entry.days, 0, days_per_year * minutes_per_day)
  sum_bounds(all, entry => entry.totals.unresolved * entry.days, 0, days_per_year * minutes_per_day)
}
