// How dates are numbered and weighed, which both the Director and its ledgers need to know.

// The design program's own number for a date, from 0 to 365.
pub type DateId = Int

pub const days_per_year = 366

// How many days of the season a date stands for.
pub type DayCount = Int where 0 <= it <= days_per_year
