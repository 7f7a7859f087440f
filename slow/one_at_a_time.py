#!/usr/bin/env python3
# Runs the built program against an https server that has both addresses, and takes five seconds
# over each request. It doesn't accept a connection until its turn, so the handshakes wait too.
# This takes about three minutes, and needs openssl: PROGRAM=tmp/main slow/one_at_a_time.py
import http.server
import os
import ssl
import subprocess
import tempfile
import threading
import time


class Servers(http.server.BaseHTTPRequestHandler):
    def do_GET(self):
        time.sleep(5)
        body = b'{"editions": [], "readings": []}'
        self.wfile.write(b"HTTP/1.0 200 OK\r\nContent-Length: %d\r\n\r\n%s" % (len(body), body))


with tempfile.TemporaryDirectory() as folder:
    def make_certificate(name, *options):
        command = ["openssl", "req", "-x509", "-newkey", "rsa:2048", "-nodes", "-subj", f"/CN={name}",
                   "-keyout", f"{name}.key", "-out", f"{name}.pem", *options]
        subprocess.run(command, cwd=folder, check=True, capture_output=True)

    make_certificate("root")
    make_certificate("localhost", "-CA", "root.pem", "-CAkey", "root.key",
                     "-addext", "subjectAltName=DNS:localhost", "-addext", "basicConstraints=CA:FALSE")
    context = ssl.SSLContext(ssl.PROTOCOL_TLS_SERVER)
    context.load_cert_chain(f"{folder}/localhost.pem", f"{folder}/localhost.key")

    http.server.HTTPServer.request_queue_size = 64
    server = http.server.HTTPServer(("127.0.0.1", 0), Servers)
    server.socket = context.wrap_socket(server.socket, server_side=True)
    threading.Thread(target=server.serve_forever, daemon=True).start()

    url = f"https://localhost:{server.server_port}"
    command = [os.environ["PROGRAM"], "--meter", "BAT1", "--from", "2026-01-01", "--to", "2026-01-16", "--dry-run"]
    variables = {**os.environ, "MARKET_URL": url, "METER_URL": url, "SSL_CERT_FILE": f"{folder}/root.pem"}
    run = subprocess.run(command, env=variables, capture_output=True, text=True, timeout=400)
    assert run.returncode == 0 and "0 of 16 days final" in run.stdout, run
