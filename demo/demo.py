#!/usr/bin/env python3
# demo.py PROGRAM
#
# Runs two reports against made-up servers on this machine, whose data is revised in between.
import datetime as dt
import http.server
import json
import math
import os
import subprocess
import sys
import tempfile
import threading
import urllib.parse

MARKET = dt.timezone(dt.timedelta(hours=10))
ADELAIDE_SUMMER = dt.timezone(dt.timedelta(hours=10.5))
is_revised = False


def edition(midnight, number, status, slots, extra=0):
    # Solar power takes the price below zero around midday, and it peaks in the evening.
    def price(hour):
        return 90 - 130 * math.exp(-((hour - 12) / 3) ** 2) + 260 * math.exp(-(hour - 19) ** 2)

    return {"edition": number, "status": status, "prices": [
        {"interval_end": (midnight + dt.timedelta(minutes=5 * slot + 5)).strftime("%Y/%m/%d %H:%M:%S"),
         "price": round(price(slot / 12) + midnight.day + extra, 2)} for slot in slots]}


def editions(midnight):
    if midnight.day == 2:
        correction = [edition(midnight, 2, "final", range(222, 228), extra=-120)] if is_revised else []
        return [edition(midnight, 1, "final", range(288))] + correction
    confirmation = [edition(midnight, 2, "final", range(288))] if is_revised else []
    return [edition(midnight, 1, "provisional", range(288))] + confirmation


def readings(midnight):
    is_settled = is_revised or midnight.day == 2
    for half_hour in range(48 if is_settled else 38):
        is_estimate = not is_settled and half_hour >= 36
        yield {
            "start": (midnight + dt.timedelta(minutes=30 * half_hour)).astimezone(ADELAIDE_SUMMER).isoformat(),
            "minutes": 30,
            "export_kwh": 12500 if is_estimate else 11800 if 36 <= half_hour < 40 else 0,
            "import_kwh": 0 if is_estimate else 9000 if 21 <= half_hour < 27 else 40,
            "quality": "estimated" if is_estimate else "actual",
        }


class Servers(http.server.BaseHTTPRequestHandler):
    def do_GET(self):
        url = urllib.parse.urlparse(self.path)
        if url.path.startswith("/meters/"):
            start = urllib.parse.parse_qs(url.query)["from"][0].replace("Z", "+00:00")
            reply = {"readings": list(readings(dt.datetime.fromisoformat(start).astimezone(MARKET)))}
        else:
            reply = {"editions": editions(dt.datetime.fromisoformat(url.path[-10:]).replace(tzinfo=MARKET))}
        body = json.dumps(reply).encode()
        self.send_response(200)
        self.send_header("Content-Length", str(len(body)))
        self.end_headers()
        self.wfile.write(body)

    def log_message(self, *_):
        pass


server = http.server.ThreadingHTTPServer(("127.0.0.1", 0), Servers)
threading.Thread(target=server.serve_forever, daemon=True).start()
address = f"http://127.0.0.1:{server.server_port}"

with tempfile.TemporaryDirectory() as folder:
    command = [sys.argv[1], "--meter", "BAT1", "--from", "2027-01-02", "--to", "2027-01-03", "--data", folder]
    for is_revised in [False, True]:
        print("\n== After the revisions\n" if is_revised else "== The first report\n", flush=True)
        subprocess.run(command, env={**os.environ, "MARKET_URL": address, "METER_URL": address}, check=True)
