#!/usr/bin/env python3
# Runs the built program, $PROGRAM, over real sockets, against the demo's stand-in services.
import json
import os
import pathlib
import subprocess
import sys
import time

sys.path.insert(0, str(pathlib.Path(__file__).resolve().parent.parent / "demo"))
from services import Handler, booking, sample_bookings, serving


def command_for(rooms, days, closed_dates=None, **settings):
    """Writes a hall whose rooms by default take 90 minutes to warm up, and returns the command."""
    room = {"target_celsius": 18, "degrees_per_hour": 10, **settings}
    described = [{"name": name, **room} for name in rooms]
    hall = {"time_zone": "UTC", "rooms": described}
    if closed_dates:
        hall["closed_dates"] = closed_dates
    pathlib.Path("hall.json").write_text(json.dumps(hall))
    return [os.environ["PROGRAM"], "hall.json", "--outdoor", "3", "--days", str(days)]


def heat(services, rooms, days, exit_code=0, **settings):
    """Programs the rooms, and returns the report's total."""
    command = command_for(rooms, days, **settings)
    run = services.run(command, capture_output=True, text=True)
    assert (run.returncode, run.stderr) == (exit_code, ""), run
    [total] = [line for line in run.stdout.splitlines() if line.startswith("Total")]
    return total.removeprefix("Total").strip()


def booked_periods(services, room):
    days = [day for (name, _), day in services.days.items() if name == room]
    slots = [slot for day in days for slot in day["slots"] if slot["kind"] == "booked"]
    return sorted(f"{slot['start']}-{slot['end']}" for slot in slots)


def test_a_cancellation_frees_a_slot():
    rooms = ["Main Hall", "Annex"]
    with serving(sample_bookings()) as services:
        assert heat(services, rooms, 7) == "14h 00m"
        assert booked_periods(services, "Main Hall") == ["06:30-12:00", "13:30-16:00", "17:30-21:00"]

        services.bookings[3]["canceled"] = True
        assert heat(services, rooms, 7) == "10h 00m"
        assert booked_periods(services, "Main Hall") == ["06:30-09:00", "09:30-12:00", "13:30-16:00"]


class HangsUp(Handler):
    """Answers in HTTP/1.1 with no `Connection: close`, and closes the connection a little later."""
    protocol_version = "HTTP/1.1"

    def handle(self):
        self.handle_one_request()
        time.sleep(self.server.linger_ms / 1000)


def test_a_controller_that_hangs_up_after_each_reply():
    bookings = [booking(1, "Yoga", "Main", 2, 9, 10), booking(2, "Choir", "Main", 2, 18, 21)]
    for linger_ms in (1, 20, 50):
        with serving(bookings) as services:
            services.RequestHandlerClass, services.linger_ms = HangsUp, linger_ms
            services.day("Main", bookings[0]["start"][:10])["slots"] = [{"kind": "empty"}] * 3
            for _ in range(2):
                assert heat(services, ["Main"], 8, degrees_per_hour=3) == "14h 00m"
                assert booked_periods(services, "Main") == ["04:00-10:00", "13:00-21:00"]
                assert services.writes == 2


def test_a_report_to_a_full_disk():
    with serving([booking(1, "Yoga", "Main", 2, 9, 10)]) as services, open("/dev/full", "w") as full:
        run = services.run(command_for(["Main"], 7), stdout=full, stderr=subprocess.PIPE, text=True)
        assert run.returncode == 3 and "the report was lost" in run.stderr, run
        assert booked_periods(services, "Main") == ["07:30-10:00"]


def test_a_full_year():
    rooms = [f"Room {number}" for number in range(3)]
    times = [(room, day, hour) for room in rooms for day in range(2, 366) for hour in range(7, 23, 2)]
    bookings = [
        booking(number, f"Hirer {number % 50}", room, day, hour, hour + 0.25)
        for number, (room, day, hour) in enumerate(times)
    ]

    # Each day has eight bookings that need 105 minutes each, and five joined gaps of 15 minutes.
    expected = f"{len(rooms) * 364 * (8 * 105 + 5 * 15) // 60}h 00m"
    with serving(bookings) as services:
        for _ in range(2):
            assert heat(services, rooms, 366) == expected
            assert services.writes == len(rooms) * 364 * 3


def test_a_full_year_of_short_days():
    rooms = [f"Room {number}" for number in range(3)]
    times = [(room, day) for room in rooms for day in range(2, 366)]
    bookings = [booking(number, "Choir", room, day, 18, 21) for number, (room, day) in enumerate(times)]
    override = {"kind": "override_on", "start": "17:00", "end": "18:00"}
    with serving(bookings) as services:
        for each in bookings:
            services.day(each["room"], each["start"][:10])["slots"] = [override, {"kind": "empty"}]

        # Each choir has the override's hour and its own three, and gives up 16:30-17:00.
        for _ in range(2):
            assert heat(services, rooms, 366, exit_code=1) == f"{len(times) * 4}h 00m"
            assert services.writes == len(times)
        assert booked_periods(services, "Room 0") == ["18:00-21:00"] * 364


def test_a_full_year_of_warm_rooms():
    rooms = [f"Room {number}" for number in range(3)]
    times = [(room, day, hour) for room in rooms for day in range(2, 366) for hour in range(7, 23, 2)]
    bookings = [
        booking(number, "Class", room, day, hour, hour + 1)
        for number, (room, day, hour) in enumerate(times)
    ]

    # After the first booking, each warm-up takes 10 minutes, and five gaps of 50 are joined.
    expected = f"{len(rooms) * 364 * (8 * 60 + 90 + 7 * 10 + 5 * 50) // 60}h 00m"
    with serving(bookings) as services:
        for _ in range(2):
            assert heat(services, rooms, 366, cooling_degrees_per_hour=2) == expected
            assert services.writes == len(rooms) * 364 * 3


def test_a_full_year_with_every_other_day_closed():
    rooms = [f"Room {number}" for number in range(3)]
    times = [(room, day) for room in rooms for day in range(2, 366)]
    bookings = [booking(number, "Choir", room, day, 18, 21) for number, (room, day) in enumerate(times)]
    closed_dates = [each["start"][:10] for each in bookings[::2]]
    with serving(bookings) as services:
        assert heat(services, rooms, 366) == f"{len(times) * 270 // 60}h 00m"
        assert heat(services, rooms, 366, closed_dates=closed_dates) == f"{len(times) // 2 * 270 // 60}h 00m"
        assert services.writes == len(times) + len(times) // 2
        assert booked_periods(services, "Room 0") == ["16:30-21:00"] * 182


test_a_cancellation_frees_a_slot()
test_a_controller_that_hangs_up_after_each_reply()
if os.path.exists("/dev/full"):
    test_a_report_to_a_full_disk()
test_a_full_year()
test_a_full_year_of_short_days()
test_a_full_year_of_warm_rooms()
test_a_full_year_with_every_other_day_closed()
