import tzdata
import ./helpers { at, date, london, utc }

fn shown(start: Str, end: Str, day: Str) -> Period? {
  span(london(), utc(start), utc(end)).on(date(day))
}

test "the clock is an hour ahead in summer" {
  expect shown("2027-01-10 09:00", "2027-01-10 11:00", "2027-01-10") == at("09:00-11:00")
  expect shown("2027-06-10 09:00", "2027-06-10 11:00", "2027-06-10") == at("10:00-12:00")
  expect earliest_to_come(london(), utc("2027-06-10 23:30")) == (date("2027-06-11"), 30)
}

test "a span is cut at each midnight" {
  weekend = span(london(), utc("2027-01-08 18:00"), utc("2027-01-10 00:00"))
  expect weekend.on(date("2027-01-07")) is none
  expect weekend.on(date("2027-01-08")) == at("18:00-24:00")
  expect weekend.on(date("2027-01-09")) == at("00:00-24:00")
  expect weekend.on(date("2027-01-10")) is none
}

test "a part of a minute counts as all of it" {
  start = utc("2027-01-10 09:00")
  expect span(london(), start + 59s, start + 61s).on(date("2027-01-10")) == at("09:00-09:02")
}

test "a span reaches over the hour that's skipped in spring" {
  expect shown("2027-03-28 00:30", "2027-03-28 01:30", "2027-03-28") == at("00:30-02:30")
  expect shown("2027-03-28 00:30", "2027-03-28 01:00", "2027-03-28") == at("00:30-01:00")
}

test "a span has every reading of the hour that's repeated in autumn" {
  expect shown("2027-10-31 00:45", "2027-10-31 01:15", "2027-10-31") == at("01:00-02:00")
  expect earliest_to_come(london(), utc("2027-10-31 00:45")) == (date("2027-10-31"), 60)
  expect earliest_to_come(london(), utc("2027-10-31 01:45")) == (date("2027-10-31"), 105)
}

test "the longest span that a calendar can send covers today" {
  expect shown("0000-01-01 00:00", "9999-12-31 23:59", "2027-01-10") == at("00:00-24:00")
}

type NearbyMinutes = Int where -150 <= it <= 150
type Length = Int where 1 <= it <= 150

// The clocks change at midnight in Santiago and Havana, and by half an hour on Lord Howe Island.
test "around any clock change, a span is no longer than it has to be, and time doesn't go back" (
  after_change: NearbyMinutes,
  length: Length,
) {
  name = each("Europe/London", "America/Santiago", "America/Havana", "Australia/Lord_Howe")
  hall_zone = tzdata.load(name) else panic("that's a zone")
  change = hall_zone.next_change(utc(each("2027-01-01 00:00", "2027-07-01 00:00")))
    else panic("the clocks change twice a year")
  start = change + 1m * after_change
  readings = List.filled_by(length, passed => {
    moment = start + 1m * passed
    (moment.seconds() + hall_zone.offset_at(moment).seconds) / 60
  })

  whole = span(hall_zone, start, start + 1m * length)
  expect readings.min() == whole.start and readings.max() == whole.end - 1
  expect earliest_to_come(hall_zone, start) <= earliest_to_come(hall_zone, start + 1m * length)
}

test "the clocks change on just the day that's longer or shorter, even if they do so at midnight" {
  (name, changed) = each(
    ("Europe/London", ["2028-03-26", "2028-10-29"]),
    ("America/Santiago", ["2028-04-01", "2028-09-03"]),
    ("America/Havana", ["2028-03-12", "2028-11-05"]),
    ("Australia/Lord_Howe", ["2028-04-02", "2028-10-01"]),
  )
  hall_zone = tzdata.load(name) else panic("that's a zone")
  year = List.filled_by(366, ahead => Date.from_day_number(date("2028-01-01").day_number() + ahead))
  expect year.filter(day => clocks_change_on(hall_zone, day)) == changed.map(text => date(text))
}
