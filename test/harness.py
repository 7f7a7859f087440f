# What the scripts here share: one server for both addresses, its replies, and the command.
import datetime as dt
import functools
import http.server
import json
import os
import subprocess
import threading
import time
import urllib.parse


# ## The server

class Server(http.server.ThreadingHTTPServer):
    request_queue_size = 64

    # `prices` and `readings` take a date, and return a whole reply with its headers. Connections
    # stay open, or else each is closed without warning, `closes_after` seconds after its first reply.
    def __init__(self, prices, readings, closes_after=None):
        super().__init__(("127.0.0.1", int(os.environ["PORT"])), Handler)
        self.prices, self.readings, self.closes_after = prices, readings, closes_after
        self.connections = []

    def start(self):
        threading.Thread(target=self.serve_forever, daemon=True).start()


class Handler(http.server.BaseHTTPRequestHandler):
    protocol_version = "HTTP/1.1"
    disable_nagle_algorithm = True

    def handle(self):
        self.server.connections.append(self.client_address)
        super().handle()

    def do_GET(self):
        url = urllib.parse.urlparse(self.path)
        if url.path == "/meters/BAT1/readings":
            # A market day ends at 14:00 UTC on its own date.
            reply, date = self.server.readings, urllib.parse.parse_qs(url.query)["to"][0][:10]
        else:
            reply, date = self.server.prices, url.path.removeprefix("/regions/SA1/prices/")
        self.wfile.write(reply(dt.date.fromisoformat(date)))

        if self.server.closes_after is not None:
            time.sleep(self.server.closes_after)
            self.close_connection = True


# ## Replies

def json_reply(value):
    body = json.dumps(value).encode()
    return b"HTTP/1.1 200 OK\r\nContent-Length: %d\r\n\r\n%s" % (len(body), body)


def clock_face(date, slot):
    return dt.datetime.combine(date, dt.time()) + dt.timedelta(minutes=5 * slot)


# A steady day earns 28,800.00, and its correction adds 200.00. Making these replies afresh would
# space the requests out, and they'd seldom meet a closing connection.
@functools.cache
def steady_prices(date, is_corrected=False):
    def edition(number, slots, price):
        return {"edition": number, "status": "final", "prices": [
            {"interval_end": f"{clock_face(date, slot + 1):%Y/%m/%d %H:%M:%S}", "price": price} for slot in slots]}

    correction = [edition(2, [0], 300)] if is_corrected else []
    return json_reply({"editions": [edition(1, range(288), 100)] + correction})


# `shift` is the kWh that are moved from the day's last interval to the one before.
@functools.cache
def steady_readings(date, shift=0):
    return json_reply({"readings": [
        {"start": f"{clock_face(date, slot).isoformat()}+10:00", "minutes": 5,
         "export_kwh": kwh, "import_kwh": 0, "quality": "actual"}
        for slot, kwh in enumerate([1000] * 286 + [1000 + shift, 1000 - shift])]})


# ## The command

def run(first, last, *options, timeout=None):
    command = [os.environ["PROGRAM"], "--meter", "BAT1", "--from", str(first), "--to", str(last), *options]
    variables = {**os.environ, "MARKET_URL": os.environ["URL"], "METER_URL": os.environ["URL"]}
    return subprocess.run(command, env=variables, capture_output=True, timeout=timeout)


# Returns what's printed by a run that has to succeed.
def report(first, last, *options):
    result = run(first, last, *options)
    assert result.returncode == 0, (result.returncode, result.stderr)
    return result.stdout.decode()
