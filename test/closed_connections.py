#!/usr/bin/env python3
# Runs the built program for a month, against one server for both addresses. If that keeps its
# connections open, they're used again. If it closes each without warning, every run still succeeds.
import harness


def report_january():
    assert "892,800.00  31 of 31 days final" in harness.report("2026-01-01", "2026-01-31")


server = harness.Server(harness.steady_prices, harness.steady_readings)
server.start()
report_january()
assert len(server.connections) <= 8, server.connections

server.closes_after = 0.1
for _ in range(20):
    report_january()
