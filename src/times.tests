import random
import ./gradebook

test "a time is read back from what it prints" {
  given = Time.read(each("-5", "2027-01-04", "2027-01-04 10:00:00.000001+01:00"))
    else panic("it's a time")
  expect Time.read("{given}") == given
}

test "every way to write a time of day goes with every way to write a zone" (seed: u32) {
  var rng = random.new(seed)
  (hour, minute) = (rng.below(24), rng.below(60))
  (seconds, micros) = each(("", 0), (":00", 0), (":07", 7_000_000), (":07.5", 7_500_000))
  (zone, minutes_ahead) = each(
    ("", 0),
    ("Z", 0),
    ("z", 0),
    ("+01:00", 60),
    ("-03:30", -210),
    ("+0545", 345),
    ("-08", -480),
  )
  written = "1970-01-02{each("T", "t", " ")}{hour.zero_pad(2)}:{minute.zero_pad(2)}{seconds}{zone}"
  value = ((24 + hour) * 60 + minute - minutes_ahead) * 60_000_000 + micros
  expect Time.read(written) == Time { value, is_number: false }
  expect gradebook.read("learner,exercise,passed,time\na,x,1,{written}\n").attempts[0].stamp.time
    == value
}

test "a zone needs an hour and a minute" {
  start = "2027-01-04" + each("", "T", " ", "T09", "T09:", "T9:00", "T09:00:", "T09:00.5", "T09:0é")
  expect Time.read(start + each("Z", "+01:00", "-05:00", "+01", "-0500")) is none
}
