#!/usr/bin/env python3
# Runs the built program against replies that the fake servers can't send. Each has to end the run
# after one request.
import harness

BUSY = b"HTTP/1.1 429 Too Many Requests\r\nRetry-After: 300\r\n"
CASES = [
    (BUSY + b"Content-Length: 99\r\n\r\nbroken off", "429"),
    (BUSY + b"Content-Length: 8\r\nContent-Encoding: gzip\r\n\r\nnot gzip", "429"),
    (b'HTTP/1.1 200 OK\r\n\r\n{"editions": []}' + b" " * (16 << 20), "too large"),
    (b'HTTP/1.1 200 OK\r\n\r\n{"editions": [', "may be incomplete"),
    (b"HTTP/1.1 503 Unavailable\r\nContent-Length: 8\r\nContent-Encoding: gzip\r\n\r\nnot gzip", "503"),
]


def prices(date):
    asked.append(date)
    return reply


def readings(_):
    return b'HTTP/1.1 200 OK\r\n\r\n{"readings": []}'


harness.Server(prices, readings, closes_after=0).start()

for reply, reason in CASES:
    asked = []
    run = harness.run("2026-12-01", "2026-12-01", timeout=30)
    assert (run.returncode, run.stdout, len(asked)) == (1, b"", 1) and reason in run.stderr.decode(), run
