import ./helpers { DrawnPeriod, all_at }

fn planned(needs: Str, capacity: Size, protected: Str = "") -> Text {
  periods(all_at(needs), all_at(protected), capacity).map(period => "{period}").join(" ")
}

test "needs that touch or overlap share a slot, whatever their order" {
  expect planned("14:00-15:00 09:00-11:00 08:00-10:00 11:00-12:00 09:15-09:30", 4)
    == "08:00-12:00 14:00-15:00"
  expect planned("", 4) == ""
  expect planned("00:00-24:00", 1) == "00:00-24:00"
}

test "the shortest gaps are joined first, and only until the day fits" {
  needs = "06:00-07:00 10:00-11:00 12:00-13:00 15:00-16:00"
  expect planned(needs, 4) == needs
  expect planned(needs, 3) == "06:00-07:00 10:00-13:00 15:00-16:00"
  expect planned(needs, 2) == "06:00-07:00 10:00-16:00"
  expect planned(needs, 1) == "06:00-16:00"
  expect planned(needs, 0) == ""
}

test "the earlier of two equal gaps is joined" {
  expect planned("08:00-09:00 10:00-11:00 12:00-13:00", 2) == "08:00-11:00 12:00-13:00"
}

test "a gap that holds a protected period isn't joined, even if it's the shortest" {
  expect planned("08:00-09:00 10:00-11:00 18:00-19:00", 2, protected: "09:30-09:31")
    == "08:00-09:00 10:00-19:00"
}

test "a need is heated on both sides of a protected period, or else on the earlier side" {
  expect planned("08:00-14:00", 2, protected: "09:00-10:00") == "08:00-09:00 10:00-14:00"
  expect planned("08:00-14:00", 1, protected: "09:00-10:00") == "08:00-09:00"
}

type FewSlots = Int where 0 <= it <= 4

fn has_hour(list: [Period], hour: Int) -> Bool {
  list.any(period => period.start <= hour * 60 < period.end)
}

// Tries every way to heat all the needs from `hour` on, and returns the fewest hours that do it.
fn fewest_hours(needs: [Period], protected: [Period], hour: Int, slots: Int) -> Int? {
  if hour == 24 { return 0 }
  if has_hour(protected, hour) or not has_hour(needs, hour) {
    return fewest_hours(needs, protected, hour + 1, slots)
  }

  if slots == 0 { return none }
  var totals = List<Int>()
  for end in hour + 1..=24 {
    if has_hour(protected, end - 1) { break }
    if fewest_hours(needs, protected, end, slots - 1) is some(rest) {
      totals.push(end - hour + rest)
    }
  }

  totals.min()
}

test "if any plan heats every need, this one does, and none heats for less time" (
  booked: List<DrawnPeriod>,
  held: (DrawnPeriod?, DrawnPeriod?),
  capacity: FewSlots,
) {
  needs = booked.map(hours => hours.period())
  protected = [held.0, held.1].filter_map(hours => hours?.period())
  plan = periods(needs, protected, capacity)
  if fewest_hours(needs, protected, 0, capacity) is some(fewest) {
    expect plan.sum(period => period.minutes()) == fewest * 60
    for hour in 0..24 {
      if has_hour(needs, hour) { expect has_hour(plan, hour) != has_hour(protected, hour) }
    }
  }
}
