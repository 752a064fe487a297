"""Runs a command against a stand-in calendar and controller, which last until the command ends."""
import contextlib
import datetime
import http.server
import json
import os
import subprocess
import sys
import threading
import urllib.parse


def booking(number, hirer, room, days_ahead, start_hour, end_hour):
    now = datetime.datetime.now(datetime.timezone.utc)
    today = now.replace(hour=0, minute=0, second=0, microsecond=0)
    start, end = (
        (today + datetime.timedelta(days=days_ahead, hours=hour)).isoformat()
        for hour in (start_hour, end_hour)
    )
    return {"id": f"b{number}", "room": room, "hirer": hirer, "start": start, "end": end}


def sample_bookings():
    return [
        booking(1, "Yoga", "Main Hall", 2, 8, 9),
        booking(2, "Toddlers", "Main Hall", 2, 11, 12),
        booking(3, "Tea dance", "Main Hall", 2, 15, 16),
        booking(4, "Choir", "Main Hall", 2, 19, 21),
        booking(5, "Yoga", "Annex", 3, 18, 19),
    ]


class Handler(http.server.BaseHTTPRequestHandler):
    def do_GET(self):
        match self.route():
            case ["bookings"]:
                self.reply(200, {"bookings": self.server.bookings})
            case ["rooms", room, "days", date]:
                self.reply(200, self.server.day(room, date))
            case _:
                self.reply(404, {})

    def do_PUT(self):
        _, room, _, date, _, number = self.route()
        slot = json.loads(self.rfile.read(int(self.headers["Content-Length"])))
        day = self.server.day(room, date)
        if self.headers["If-Match"] != f'"{day["version"]}"':
            return self.reply(412, {})
        day["slots"][int(number) - 1] = slot
        day["version"] += 1
        self.server.writes += 1
        self.reply(200, day)

    def route(self):
        path = urllib.parse.urlsplit(self.path).path
        return [urllib.parse.unquote(part) for part in path.split("/")[1:]]

    def reply(self, status, value):
        body = json.dumps(value).encode()
        self.send_response(status)
        self.send_header("Content-Length", str(len(body)))
        self.end_headers()
        self.wfile.write(body)

    def log_message(self, *_):
        pass


class Services(http.server.HTTPServer):
    def __init__(self, bookings, slot_count):
        super().__init__(("127.0.0.1", 0), Handler)
        self.bookings = bookings
        self.slot_count = slot_count
        self.days = {}
        self.writes = 0

    def day(self, room, date):
        frost = {"kind": "frost", "start": "00:00", "end": "05:00"}
        slots = [frost] + [{"kind": "empty"}] * (self.slot_count - 1)
        return self.days.setdefault((room, date), {"version": 1, "slots": slots})

    def run(self, command, **options):
        url = f"http://127.0.0.1:{self.server_port}"
        settings = {**os.environ, "CALENDAR_URL": url, "CONTROLLER_URL": url}
        return subprocess.run(command, env=settings, **options)


@contextlib.contextmanager
def serving(bookings, slot_count=4):
    with Services(bookings, slot_count) as services:
        threading.Thread(target=services.serve_forever, daemon=True).start()
        try:
            yield services
        finally:
            services.shutdown()


if __name__ == "__main__":
    with serving(sample_bookings()) as services:
        sys.exit(services.run(sys.argv[1:]).returncode)
