// How much a defect grew between two dates, and how fast.
import time

// Growth in a year, in the unit of the defect's size.
pub type Rate = Decimal(1)

pub data Growth {
  amount: Int,  // negative if the defect was measured smaller
  since: time.Date,
  until: time.Date,
  is_at_least: Bool = false,  // Only part of the defect was measured, so it may have grown more.
} where since < until

// A year is 365.25 days, which is 1,461 days in four years.
pub fn Growth.rate(self) -> Rate {
  Rate.from_ratio(@amount * 1461, time.days_between(@since, @until) * 4, :half_up)
    else panic("a growth spans at least a day, and sizes are limited")
}
