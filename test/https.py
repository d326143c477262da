#!/usr/bin/env python3
# Runs the built worker against services that use https, with each way that a server can mark the end of a reply,
# and with a slow handshake.
import os
import shutil
import ssl
import subprocess
import sys
import time

sys.dont_write_bytecode = True
import levy
from services import Handler, Services
from worker import Worker, command, wait_until, write_election

if not shutil.which("openssl"):
    with open(os.environ["SKIP_FILE"], "w") as file:
        file.write("it needs openssl to make a certificate")
    sys.exit()

new_certificate = "openssl req -x509 -newkey rsa:2048 -nodes -days 2"
for options in [
    "-subj /CN=root -keyout root.key -out root.pem",
    "-subj /CN=services -keyout services.key -out services.pem -CA root.pem -CAkey root.key"
    " -addext basicConstraints=CA:FALSE -addext subjectAltName=IP:127.0.0.1",
]:
    subprocess.run(f"{new_certificate} {options}".split(), check=True, capture_output=True)

tls = ssl.SSLContext(ssl.PROTOCOL_TLS_SERVER)
tls.load_cert_chain("services.pem", "services.key")


class SecureServices(Services):
    scheme = "https"

    def get_request(self):
        connection, address = super().get_request()
        return tls.wrap_socket(connection, server_side=True, do_handshake_on_connect=False), address


class ChunkingHandler(Handler):
    def send_body(self, body):
        self.send_header("Transfer-Encoding", "chunked")
        self.end_headers()
        self.wfile.write(b"%x\r\n%s\r\n0\r\n\r\n" % (len(body), body))


class ClosingHandler(Handler):
    def send_body(self, body):
        self.send_header("Connection", "close")
        self.end_headers()
        self.wfile.write(body)


class SlowHandler(Handler):
    def setup(self):
        time.sleep(12)  # The handshake is only answered at the first read.
        super().setup()


class StallingHandler(SlowHandler):
    def do_GET(self):
        time.sleep(12)
        super().do_GET()


def run(handler, trust, is_done, timeout="10s", patience=20):
    """Stops the worker once `is_done` holds of the snapshots and the log. Returns its exit code and the snapshots."""
    services = SecureServices(handler)
    services.add(levy.results("p1", ballots=1))

    options = ["--interval", "200ms", "--timeout", timeout]
    with Worker(services, command(*options, folder=handler.__name__), env=trust) as worker:
        wait_until(lambda: is_done(services.snapshots, worker.log()), worker, patience=patience)
        return worker.stop(), services.snapshots


write_election(levy.election(["p1"]))

assert run(Handler, {}, lambda _, log: "certificate isn't trusted" in log) == (1, [])

trust = {"SSL_CERT_FILE": os.path.abspath("root.pem")}
for handler in [Handler, ChunkingHandler, ClosingHandler]:
    code, snapshots = run(handler, trust, lambda snapshots, _: snapshots and snapshots[-1]["counted"])
    assert code == 0 and snapshots[-1]["counted"] == {"p1": 1}, handler.__name__

# Each service's handshake gets as long as --timeout allows.
_, snapshots = run(SlowHandler, trust, lambda snapshots, _: snapshots and snapshots[-1]["counted"], "2m", patience=60)
assert snapshots[-1]["counted"] == {"p1": 1}


def have_both_failed(_, log):
    return "can't list" in log and "can't publish" in log


# The timeout still bounds the handshake, and the handshake and the answer together.
assert run(StallingHandler, trust, have_both_failed, "2s", patience=9) == (1, [])
assert run(StallingHandler, trust, have_both_failed, "14s", patience=23) == (1, [])
