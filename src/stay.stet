// The dates of a stay. Its nights begin on `check_in`, and the last is the one before `check_out`,
// so one family may arrive on the day that another leaves.
import error
import time { Date }

const max_nights = 366

pub type Nights = Int where 1 <= it <= max_nights

pub type Stay {
  pub readonly check_in: Date,
  pub readonly check_out: Date,
  pub readonly nights: Nights,
}
  claim @nights == @check_out.day_number() - @check_in.day_number()

// Fails with 400 if the stay has no nights or too many, or if its first night has passed.
pub fn Stay.new(check_in: Date, check_out: Date, today: Date) -> Stay {
  if check_in < today {
    fail error.bad_request("check_in is in the past.", code: "in_the_past")
  }

  nights = Nights.of(check_out.day_number() - check_in.day_number()) else fail error.bad_request(
    "check_out has to be 1 to {max_nights} days after check_in.",
    code: "bad_dates",
  )
  Stay { check_in, check_out, nights }
}

// The date at UTC-8, so that tonight can be booked until it's past midnight in all of Mexico.
pub fn today() -> Date { time.date(Clock.now() - 8h) }
