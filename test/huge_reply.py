#!/usr/bin/env python3
# Each service's first reply says that its body has a petabyte. The built worker has to outlive that, and publish.
import sys

sys.dont_write_bytecode = True
import levy
from services import Handler, Services
from worker import Worker, command, wait_until, write_election

paths_to_spoil = {"/elections/e1/results", "/elections/e1/snapshots/latest"}


class SpoilingHandler(Handler):
    def do_GET(self):
        if self.path not in paths_to_spoil:
            return super().do_GET()
        paths_to_spoil.remove(self.path)
        self.send_response(200)
        self.send_header("Content-Length", str(10**15))
        self.end_headers()
        self.wfile.write(b"{")
        self.close_connection = True


write_election(levy.election(["p1"]))
services = Services(SpoilingHandler)
services.add(levy.results("p1", ballots=1))

with Worker(services, command("--interval", "200ms")) as worker:
    wait_until(lambda: any(snapshot["counted"] == {"p1": 1} for snapshot in services.snapshots), worker, patience=60)
    assert not paths_to_spoil
