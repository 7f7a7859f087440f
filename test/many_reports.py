#!/usr/bin/env python3
# Runs the built program on all of 2026, and then a hundred times more, each with one day revised.
# The folder mustn't grow by much, and any of the reports can be named.
import datetime as dt
import functools
import http.server
import json
import os
import pathlib
import subprocess
import threading
import urllib.parse

corrected = set()


def clock_face(date, slot):
    return dt.datetime.fromisoformat(date) + dt.timedelta(minutes=5 * slot)


@functools.cache
def editions_reply(date, is_corrected):
    def edition(number, slots, price):
        return {"edition": number, "status": "final", "prices": [
            {"interval_end": f"{clock_face(date, slot + 1):%Y/%m/%d %H:%M:%S}", "price": price} for slot in slots]}

    correction = [edition(2, [0], 300)] if is_corrected else []
    return json.dumps({"editions": [edition(1, range(288), 100)] + correction}).encode()


@functools.cache
def readings_reply(date):
    # Every day earns the same, but no two are alike, or they'd share their room.
    shift = clock_face(date, 0).timetuple().tm_yday
    return json.dumps({"readings": [
        {"start": f"{clock_face(date, slot).isoformat()}+10:00", "minutes": 5,
         "export_kwh": kwh, "import_kwh": 0, "quality": "actual"}
        for slot, kwh in enumerate([1000] * 286 + [1000 + shift, 1000 - shift])]}).encode()


class Servers(http.server.BaseHTTPRequestHandler):
    protocol_version = "HTTP/1.1"
    disable_nagle_algorithm = True

    def do_GET(self):
        url = urllib.parse.urlparse(self.path)
        if url.path == "/meters/BAT1/readings":
            body = readings_reply(urllib.parse.parse_qs(url.query)["to"][0][:10])
        else:
            body = editions_reply(url.path[-10:], url.path[-10:] in corrected)
        self.wfile.write(b"HTTP/1.1 200 OK\r\nContent-Length: %d\r\n\r\n%s" % (len(body), body))


def headline(*options):
    command = [os.environ["PROGRAM"], "--meter", "BAT1", "--from", "2026-01-01", "--to", "2026-12-31", *options]
    variables = {**os.environ, "MARKET_URL": os.environ["URL"], "METER_URL": os.environ["URL"]}
    return subprocess.check_output(command, env=variables, text=True).split("\n\n")[2]


def size_without_copies():
    return sum(path.stat().st_size for path in pathlib.Path("data").rglob("*") if path.suffix != ".txt")


http.server.ThreadingHTTPServer.request_queue_size = 64
server = http.server.ThreadingHTTPServer(("127.0.0.1", int(os.environ["PORT"])), Servers)
threading.Thread(target=server.serve_forever, daemon=True).start()

assert headline() == "Change since these days were last reported: +10,512,000.00"
first_size = size_without_copies()
for day in range(100):
    corrected.add(str(dt.date(2026, 1, 1) + dt.timedelta(days=day)))
    assert headline() == "Change since these days were last reported: +200.00"

growth = size_without_copies() - first_size
assert growth <= 10_000_000, growth
assert headline("--since", "1") == "Change since report 000001: +20,000.00"
assert headline("--since", "51") == "Change since report 000051: +10,000.00"
assert headline("--since", "101") == "Change since report 000101: 0.00"
