import time
import ../share/ages { century }
import ./family { Year }

// Ireland keeps UTC in winter, so this changes at midnight there.
pub fn year_of(now: Moment) -> Year { Year(time.date(now).year) }

// Whether every day of `year` is over a century ago.
pub fn is_long_ago(year: Int, this_year: Year) -> Bool { year < this_year - century }
