import ./helpers { at }

test "every time reads back as it's written" {
  for minute in 0..=minutes_per_day { expect parse_minute(format_minute(minute)) == minute }
  expect format_minute(485) == "08:05"
}

test "what isn't a time of day is refused" {
  expect parse_minute(each("", "8:00", "08:60", "24:01", "-1:00", "08:00:00", "0800")) is none
}

test "periods that only touch don't overlap" {
  expect not at("08:00-10:00").overlaps(at("10:00-11:00"))
  expect at("08:00-10:00").intersection(at("10:00-11:00")) is none
  expect at("08:00-10:01").intersection(at("10:00-11:00")) == at("10:00-10:01")
}

test "a period is cut at both midnights" {
  expect within_day(-30, 2000) == at("00:00-24:00")
  expect within_day(-30, 0) is none
  expect within_day(1440, 1500) is none
}
