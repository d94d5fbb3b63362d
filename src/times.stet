// The times that work is booked for. They have no zone, and never come from the clock.
import time

const minutes_per_day = 24 * 60

// These are counted from the start of 1970, and cover the years 0000 to 9999.
type Minutes = Int where time.min_millis / 60_000 <= it <= time.max_millis / 60_000

pub data Time { minutes: Minutes }

pub Time is Ordered

pub Time is Shown {
  fn text(self) -> Text {
    date = time.Date.from_day_number(@minutes.floor_div(minutes_per_day))
    of_day = @minutes.floor_mod(minutes_per_day)
    "{date}T{(of_day / 60).zero_pad(2)}:{(of_day % 60).zero_pad(2)}"
  }
}

pub Time is FromText {
  misfit = "must be a real date and time, in the form 2027-03-01T08:00"

  fn read(text: Str) -> Time? {
    (day, some(clock)) = text.cut('T') else return none
    if clock.size != "08:00".size { return none }  // The library would also take seconds.
    (date, of_day) = (try time.Date.parse(day), try time.TimeOfDay.parse(clock))
    Time { minutes: date.day_number() * minutes_per_day + of_day.hour * 60 + of_day.minute }
  }
}

pub data Period { from: Time, to: Time } where from < to, "the end must be after the start"

pub fn Period.covers(self, moment: Time) -> Bool { @from <= moment < @to }

pub fn Period.overlaps(self, other: Period) -> Bool { @from < other.to and other.from < @to }

pub fn Period.text(self) -> Text { "{@from} to {@to}" }
