#!/usr/bin/env python3
# Each service's first reply says that its body has a petabyte. The built worker has to outlive that, and publish.
import json
import os
import subprocess
import sys
import time

sys.dont_write_bytecode = True
from services import Handler, Services

paths_to_spoil = {"/elections/e1/results", "/elections/e1/snapshots/latest"}


class SpoilingHandler(Handler):
    def do_GET(self):
        if self.path not in paths_to_spoil:
            return super().do_GET()
        paths_to_spoil.remove(self.path)
        self.send_response(200)
        self.send_header("Content-Length", str(10**15))
        self.end_headers()
        self.wfile.write(b"{")
        self.close_connection = True


with open("election.json", "w") as file:
    json.dump({"id": "e1", "precincts": ["p1"], "contests": [{"name": "Levy", "choices": ["Yes"]}]}, file)

services = Services(int(os.environ["PORT"]))
services.RequestHandlerClass = SpoilingHandler
levy = {"votes": {"Yes": 1}, "blank": 0, "spoiled": 0}
services.add({"precinct": "p1", "revision": 1, "ballots_cast": 1, "contests": {"Levy": levy}})

url = os.environ["URL"]
settings = {"COLLECTION_URL": url, "COLLECTION_TOKEN": "a", "PUBLISHING_URL": url, "PUBLISHING_TOKEN": "b"}
command = [os.environ["PROGRAM"], "election.json", "state", "--interval", "200ms"]
worker = subprocess.Popen(command, env=os.environ | settings)
try:
    deadline = time.monotonic() + 60
    while not any(snapshot["counted"] == {"p1": 1} for snapshot in services.snapshots):
        assert worker.poll() is None and time.monotonic() < deadline
        time.sleep(0.1)
    assert not paths_to_spoil
finally:
    worker.kill()
