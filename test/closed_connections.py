#!/usr/bin/env python3
# Runs the built program for a month, against one server for both addresses. If that keeps its
# connections open, they're used again. If it closes each without warning, every run still succeeds.
import datetime as dt
import functools
import json
import os
import socketserver
import subprocess
import threading
import time
import urllib.parse


def clock_face(date, slot):
    return dt.datetime.fromisoformat(date) + dt.timedelta(minutes=5 * slot)


def reply_to(target):
    url = urllib.parse.urlparse(target)
    if url.path == "/meters/BAT1/readings":
        date = urllib.parse.parse_qs(url.query)["to"][0][:10]
        return {"readings": [
            {"start": f"{clock_face(date, slot).isoformat()}+10:00", "minutes": 5,
             "export_kwh": 1000, "import_kwh": 0, "quality": "actual"} for slot in range(288)]}
    return {"editions": [{"edition": 1, "status": "final", "prices": [
        {"interval_end": f"{clock_face(url.path[-10:], slot + 1):%Y/%m/%d %H:%M:%S}", "price": 100}
        for slot in range(288)]}]}


# Making each reply afresh would space the requests out, and they'd seldom meet a closing connection.
@functools.cache
def body_for(target):
    return json.dumps(reply_to(target)).encode()


class Servers(socketserver.StreamRequestHandler):
    disable_nagle_algorithm = True

    def handle(self):
        connections.append(self.client_address)
        while request := self.rfile.readline():
            while self.rfile.readline().strip():
                pass
            body = body_for(request.split()[1].decode())
            self.wfile.write(b"HTTP/1.1 200 OK\r\nContent-Length: %d\r\n\r\n%s" % (len(body), body))
            if closes:
                time.sleep(0.1)
                return


def report_january():
    command = [os.environ["PROGRAM"], "--meter", "BAT1", "--from", "2026-01-01", "--to", "2026-01-31"]
    variables = {**os.environ, "MARKET_URL": os.environ["URL"], "METER_URL": os.environ["URL"]}
    assert "892,800.00  31 of 31 days final" in subprocess.check_output(command, env=variables, text=True)


socketserver.ThreadingTCPServer.allow_reuse_address = True
socketserver.ThreadingTCPServer.request_queue_size = 64
server = socketserver.ThreadingTCPServer(("127.0.0.1", int(os.environ["PORT"])), Servers)
threading.Thread(target=server.serve_forever, daemon=True).start()

connections, closes = [], False
report_january()
assert len(connections) <= 8, connections

closes = True
for _ in range(20):
    report_january()
