import ./samples { hour, hours }

test "a time is printed as it was written" {
  text = each("2027-03-01T08:00", "2028-02-29T23:59", "0000-01-01T00:00", "9999-12-31T23:59")
  expect Time.read(text).map(it => "{it}") == text
}

test "any time reads back the same, and times are in the order of their text" (a: Time, b: Time) {
  expect Time.read("{a}") == a
  expect (a < b) == ("{a}" < "{b}")
}

test "a time has to be a real one" {
  text = each(
    "2027-02-29T08:00",
    "2100-02-29T08:00",
    "2027-04-31T08:00",
    "2027-13-01T08:00",
    "2027-00-01T08:00",
    "2027-03-00T08:00",
    "2027-03-01T24:00",
    "2027-03-01T08:60",
  )
  expect Time.read(text) is none
}

test "a time has just one form" {
  text = each(
    "",
    "T",
    "2027-03-01",
    "2027-03-01T08",
    "2027-03-01 08:00",
    "2027-03-01t08:00",
    "2027-03-01T08:00:00",
    "2027-03-01T08:00Z",
    "2027-03-01T08:00+01:00",
    "2027-3-01T08:00",
    "2027-03-01T8:00",
    "2027-03-01T+8:00",
    "2027-03-01T 8:00",
    "2027-03-01T08.00",
    "+027-03-01T08:00",
    "12027-03-01T08:00",
    "2027/03/01T08:00",
    " 2027-03-01T08:00",
    "2027-03-01T08:00\n",
    "2027-03-01T٨:00",
  )
  expect Time.read(text) is none
}

test "a period covers its start, but not its end" {
  morning = hours(8, 12)
  expect morning.text() == "2027-03-01T08:00 to 2027-03-01T12:00"
  expect [7, 8, 11, 12].map(at => morning.covers(hour(at))) == [false, true, true, false]
  expect morning.overlaps(each(hours(7, 9), hours(9, 10), hours(11, 13), hours(7, 13)))
  expect not morning.overlaps(each(hours(7, 8), hours(12, 13)))
}

// Bit n says whether the timeline covers the hour from n to n + 1.
fn timeline_of(bits: Int) -> Timeline {
  var timeline = Timeline.new()
  for at in 0..5 {
    if ((bits >> at) & 1) == 1 { timeline.add(hours(at, at + 1)) }
  }

  timeline
}

test "periods that touch are joined" {
  expect timeline_of(0b11011).periods == [hours(0, 2), hours(3, 5)]
}

test "one timeline can be taken from another, or compared with a period" {
  (a, b) = (each(0..32), each(0..32))
  expect timeline_of(a).without(timeline_of(b)) == timeline_of(a & ~b)
  expect timeline_of(a).overlaps(hours(1, 3)) == ((a & 0b110) != 0)
}
