#!/usr/bin/env python3
# Runs the built program against replies that the fake servers can't send. Each has to end the run
# after one request.
import os
import socketserver
import subprocess
import threading

BUSY = b"HTTP/1.1 429 Too Many Requests\r\nRetry-After: 300\r\n"
CASES = [
    (BUSY + b"Content-Length: 99\r\n\r\nbroken off", "429"),
    (BUSY + b"Content-Length: 8\r\nContent-Encoding: gzip\r\n\r\nnot gzip", "429"),
    (b'HTTP/1.1 200 OK\r\n\r\n{"editions": []}' + b" " * (16 << 20), "too large"),
    (b'HTTP/1.1 200 OK\r\n\r\n{"editions": [', "may be incomplete"),
    (b"HTTP/1.1 503 Unavailable\r\nContent-Length: 8\r\nContent-Encoding: gzip\r\n\r\nnot gzip", "503"),
]


class Servers(socketserver.StreamRequestHandler):
    def handle(self):
        request = self.rfile.readline()
        while self.rfile.readline().strip():
            pass
        if b"/prices/" in request:
            asked.append(request)
            self.wfile.write(reply)
        else:
            self.wfile.write(b'HTTP/1.1 200 OK\r\n\r\n{"readings": []}')


socketserver.ThreadingTCPServer.allow_reuse_address = True
server = socketserver.ThreadingTCPServer(("127.0.0.1", int(os.environ["PORT"])), Servers)
threading.Thread(target=server.serve_forever, daemon=True).start()
command = [os.environ["PROGRAM"], "--meter", "BAT1", "--from", "2026-12-01", "--to", "2026-12-01"]
variables = {**os.environ, "MARKET_URL": os.environ["URL"], "METER_URL": os.environ["URL"]}

for reply, reason in CASES:
    asked = []
    run = subprocess.run(command, env=variables, capture_output=True, text=True, timeout=30)
    assert (run.returncode, run.stdout, len(asked)) == (1, "", 1) and reason in run.stderr, run
