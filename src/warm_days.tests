// Follows generated days that keep warmth through several runs, as bookings come and go.
import ./calendar { Booking }
import ./coverage
import ./hall { Celsius, DegreesPerHour, Hall, Room }
import ./helpers { DrawnPeriod, booking, date, utc }
import ./rewrite
import ./room_day { RoomDay }
import ./timetable { Slot, Timetable }
import ./update { DayResult }
import ./warmth_model { Hire, WarmDay }

type Rate = Int where 1 <= it <= 6
type Rise = Int where 0 <= it <= 9
type FewSlots = Int where 1 <= it <= 4
type Quarter = Int where 0 <= it < 100
type Quarters = Int where 1 <= it <= 12
type Kind = frost | on | off

data Setup {
  heating: Rate,
  cooling: Rate,
  rise: Rise,
  capacity: FewSlots,
  held: [(Kind, DrawnPeriod)?; 2],
}

// A booking stands during just the runs whose flags are set.
data Entry { first: Quarter, length: Quarters, stands: [Bool; 6] }

data Story { setup: Setup, timetable: Timetable, now: Int = 0, hires: List<Hire> = [] }

fn Story.new(setup: Setup) -> Story {
  var story = Story {
    setup,
    timetable: Timetable { slots: List.filled(setup.capacity, Slot.empty) },
  }

  for (kind, hours) in setup.held.filter_map(held => held) {
    slot: Slot = match kind {
      :frost => :frost(hours.period())
      :on => :override_on(hours.period())
      :off => :override_off(hours.period())
    }

    if not story.timetable.slots.any(other => other.overlaps(slot)) {
      story.timetable.slots.push(slot)
    }
  }

  while not story.model().keeps_warmth() { story.timetable.slots.push(:empty) }
  story
}

fn Story.set_calendar(edit self, entries: [Entry], run: Int) {
  @hires = entries
    .filter(entry => entry.stands[run])
    .map(entry => Hire { start: entry.first * 15, end: (entry.first + entry.length) * 15 })
    .sorted_by(hire => hire.start)
}

fn Story.model(self) -> WarmDay {
  WarmDay {
    heating: @setup.heating,
    cooling: @setup.cooling,
    full_warm_up: (@setup.rise * 60).ceil_div(@setup.heating),
    now: @now,
    slots: @timetable.slots,
    hires: @hires,
  }
}

fn moment(minute: Int) -> Moment { utc("2027-03-01 00:00") + 1m * minute }

fn booking_for(hire: Hire) -> Booking {
  Booking { ..booking("Class", "00:00-01:00"), start: moment(hire.start), end: moment(hire.end) }
}

fn Story.hall(self) -> Hall {
  room = Room {
    name: "Main",
    target_celsius: 18,
    degrees_per_hour: DegreesPerHour(@setup.heating),
    cooling_degrees_per_hour: DegreesPerHour(@setup.cooling),
  }

  Hall { time_zone: "UTC", rooms: [room] }
}

fn Story.day(self) -> RoomDay {
  bookings = @hires.map(hire => booking_for(hire))
  outdoor = Celsius(18 - @setup.rise)
  room_day.from_bookings(@hall(), bookings, outdoor, [date("2027-03-01")], moment(@now))[0]
}

// Updates the slots, and checks that no write adds heat in the past, even to put it back.
fn Story.run(edit self) -> DayResult {
  day = @day()
  (wanted, record_end) = (day.wanted(@timetable), day.record_end(@timetable))
  while rewrite.next_write(@timetable, wanted, record_end) is some(write) {
    written = @timetable.after(write)
    for minute in 0..@now { expect @timetable.heats(minute) or not written.heats(minute) }
    @timetable = written
  }

  DayResult { day, outcome: :programmed(@timetable) }.shortened()
}

test "every run gives the periods and the warm-ups that the model does" (
  setup: Setup,
  entries: [Entry; 8],
  waits: [Quarters; 6],
) {
  var story = Story(setup)
  for run, wait in waits {
    story.set_calendar(entries, run)
    expected = story.model().plan()
    day = story.run().day
    expect story.timetable.booked_periods().sorted_by(held => held.start) == expected.periods

    var starts = List<Int>()
    for index, hire in story.hires {
      start = max(hire.start - expected.warm_ups[index], 0)
      if hire.end > story.now and start < 1440 { starts.push(start) }
    }

    expect day.demands.map(demand => Int(demand.period.start)) == starts
    story.now += 90 + wait * 15
  }
}

test "a booking with a shortened warm-up finds the room at its target, or is listed" (
  setup: Setup,
  entries: [Entry; 8],
  waits: [Quarters; 6],
) {
  var story = Story(setup)
  for run, wait in waits {
    story.set_calendar(entries, run)
    made = story.run()
    listed = coverage.uncovered(story.hall(), [], [made]).map(entry => entry.booking)
    for demand in made.day.demands {
      own = demand.own_time else continue
      is_shorter = demand.period.start > max(own.start - story.model().full_warm_up, 0)
      if is_shorter and not demand.has_begun and not listed.has(demand.booking) {
        expect story.model().chill_at(own.start, setup.rise) == 0
      }
    }

    story.now += 90 + wait * 15
  }
}

test "a cancellation shortens no warm-up, and takes no heat from the rest" (
  setup: Setup,
  entries: [Entry; 8],
  waits: [Quarters; 5],
) {
  var story = Story(setup)
  for run, wait in waits {
    story.set_calendar(entries, run)
    before = story.run().day
    heated = story.timetable
    story.set_calendar(entries.filter(entry => entry.stands[run]), run + 1)
    story.now += 90 + wait * 15
    after = story.run().day
    for demand in after.demands {
      had = before.demands.first_where(each => each.booking == demand.booking)
        else panic("no booking was added")
      expect demand.period.start <= had.period.start
      for minute in max(had.period.start, story.now)..had.period.end {
        expect story.timetable.heats(minute) or not heated.heats(minute)
      }
    }
  }
}

// The strays may overlap each other and the caretaker's periods.
test "whatever the slots held, a later run writes nothing if only the time has changed" (
  setup: Setup,
  entries: [Entry; 8],
  waits: [Quarters; 3],
  strays: [DrawnPeriod?; 3],
) {
  var story = Story(setup)
  for run, wait in waits {
    story.set_calendar(entries, run)
    if strays[run] is some(stray) {
      story.timetable.slots[run % setup.capacity] = :booked(stray.period())
    }

    story.timetable = rewrite.outcome(story.timetable, story.day().wanted(story.timetable))

    // The answer is likeliest to change around the edge of a period or a need.
    needs = story.day().shortened(story.timetable).demands.map(demand => demand.period)
    var times = Set.of([story.now])
    for held in story.timetable.booked_periods() + needs {
      for offset in 0..=1 { times.extend([held.start + offset, held.end + offset]) }
    }

    for now in times.filter(minute => story.now <= minute < 1440) {
      later = Story { ..story, now }.day()
      expect rewrite.next_write(story.timetable, later.wanted(story.timetable)) is none
    }

    story.now += 330 + wait * 15
  }
}
