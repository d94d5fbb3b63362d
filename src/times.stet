// The times that work is booked for. They have no zone, and never come from the clock.
import time

const minutes_per_day = 24 * 60

// These are counted from the start of 1970, and cover the years 0000 to 9999.
type Minutes = Int where time.min_millis / 60_000 <= it <= time.max_millis / 60_000

pub data Time { minutes: Minutes }

pub Time is Ordered

pub Time is Shown {
  fn text(self) -> Text {
    date = time.Date.from_day_number(@minutes.floor_div(minutes_per_day))
    of_day = @minutes.floor_mod(minutes_per_day)
    "{date}T{(of_day / 60).zero_pad(2)}:{(of_day % 60).zero_pad(2)}"
  }
}

pub Time is FromText {
  misfit = "must be a real date and time, in the form 2027-03-01T08:00"

  fn read(text: Str) -> Time? {
    (day, some(clock)) = text.cut('T') else return none
    if clock.size != "08:00".size { return none }  // The library would also take seconds.
    (date, of_day) = (try time.Date.parse(day), try time.TimeOfDay.parse(clock))
    Time { minutes: date.day_number() * minutes_per_day + of_day.hour * 60 + of_day.minute }
  }
}

pub data Period { from: Time, to: Time } where from < to, "the end must be after the start"

pub fn Period.covers(self, moment: Time) -> Bool { @from <= moment < @to }

pub fn Period.overlaps(self, other: Period) -> Bool { @from < other.to and other.from < @to }

pub fn Period.includes(self, other: Period) -> Bool { @from <= other.from and other.to <= @to }

pub fn Period.text(self) -> Text { "{@from} to {@to}" }

pub const all_time = Period {
  from: Time { minutes: time.min_millis / 60_000 },
  to: Time { minutes: time.max_millis / 60_000 },
}

// A set of moments, kept as its longest unbroken periods, in order.
pub type Timeline { pub readonly periods: List<Period> = [] }
  claim every i in 0..@periods.size {
    every j in 0..i { @periods[j].to < @periods[i].from }
  }

pub fn Timeline.new() -> Timeline { Timeline {} }

pub spec fn Timeline.covers(self, moment: Time) -> Bool {
  any period in @periods { period.covers(moment) }
}

pub fn Timeline.overlaps(self, period: Period) -> Bool {
  claim result == any moment: Time { @covers(moment) and period.covers(moment) }

  @periods.any(it => it.overlaps(period))
}

// Periods have to be added in order.
pub fn Timeline.add(edit self, period: Period) {
  require @periods.is_empty() or @periods[@periods.size - 1].to <= period.from
  claim every moment: Time {
    @covers(moment) == ((old self).covers(moment) or period.covers(moment))
  }

  if edit @periods.last() is some(last) and last.to == period.from {
    last = Period { from: last.from, to: period.to }
  } else {
    @periods.push(period)
  }
}

pub fn Timeline.without(self, other: Timeline) -> Timeline {
  claim every moment: Time {
    result.covers(moment) == (@covers(moment) and not other.covers(moment))
  }

  var rest = Timeline {}
  for period in @periods { rest.add_outside(period, other) }
  rest
}

fn Timeline.add_outside(edit self, period: Period, gaps: Timeline) {
  claim every moment: Time {
    @covers(moment)
      == ((old self).covers(moment) or (period.covers(moment) and not gaps.covers(moment)))
  }

  var from = period.from
  for at, gap in gaps.periods {
    invariant period.from <= from
    invariant every done in gaps.periods[..at] { done.to <= from or period.to <= done.from }
    invariant every i in at..gaps.periods.size {
      from == period.from or from < gaps.periods[i].from
    }

    invariant every moment: Time {
      @covers(moment)
        == ((old self).covers(moment)
          or (period.covers(moment) and moment < from and not gaps.covers(moment)))
    }

    if not gap.overlaps(period) { continue }
    if from < gap.from { @add(Period { from, to: gap.from }) }
    from = gap.to
  }

  if from < period.to { @add(Period { from, to: period.to }) }
}
