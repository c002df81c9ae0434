import time
import ./family { Year }

// Ireland keeps UTC in winter, so this changes at midnight there.
pub fn year_of(now: Moment) -> Year { Year(time.date(now).year) }
