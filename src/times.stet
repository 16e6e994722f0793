// The service counts in whole minutes, and reads and writes them as RFC 3339 times.
import time

// Minutes since 1970.
pub data Time { minutes: Int }

// The years that a caller may name. The longest chain of gaps is 500 years, so whatever is worked
// out from them can still be written with a year of four digits.
const first_minute = 0
const minute_after_2999 = 541_728_000

pub Time is Shown {
  fn text(self) -> Text { "{time.Timestamp.of(Moment.from_seconds(@minutes * 60))}" }
}

pub Time is FromText {
  misfit = "must be a whole minute in the years 1970 to 2999, such as 2027-06-12T19:30:00+01:00"

  fn read(text: Str) -> Time? {
    micros = (try time.parse(text)).micros()
    if micros % 60_000_000 != 0 { return none }
    Time.of(micros / 60_000_000)
  }
}

// Returns none if the minute is outside the years that a caller may name.
pub fn Time.of(minutes: Int) -> Time? {
  if first_minute <= minutes < minute_after_2999 { Time { minutes } } else { none }
}

// The minute that a reading of the clock falls in.
pub fn minute_of(clock: Moment) -> Int {
  claim result * 60_000_000 <= clock.micros() < (result + 1) * 60_000_000

  clock.micros().floor_div(60_000_000)
}
