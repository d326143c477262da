# Both services as README.md describes them, on one loopback port. The tests and the demo use them.
import hashlib
import http.server
import json
import threading
import time


class Services(http.server.ThreadingHTTPServer):
    request_queue_size = 512
    scheme = "http"

    def __init__(self, handler=None):
        super().__init__(("127.0.0.1", 0), handler or Handler)
        self.url = f"{self.scheme}://127.0.0.1:{self.server_port}"
        self.lock = threading.Lock()
        self.files = {}  # (precinct, revision): (bytes, seconds that a download takes)
        self.listing = []
        self.snapshots = []
        self.downloads = 0
        threading.Thread(target=self.serve_forever, daemon=True).start()

    def handle_error(self, request, address):
        pass  # A worker that stops or times out hangs up in the middle of a call.

    def add(self, figures, delay=0):
        precinct, revision = figures["precinct"], figures["revision"]
        file = json.dumps(figures).encode()
        with self.lock:
            self.files[precinct, revision] = (file, delay)
            self.listing.append({"precinct": precinct, "revision": revision, "sha256": hashlib.sha256(file).hexdigest()})

    def answer(self, method, path, body):
        """Returns the status, the body and the delay."""
        match [method, *path.split("/")[3:]]:
            case ["GET", "results"]:
                return 200, json.dumps({"results": self.listing}).encode(), 0
            case ["GET", "results", precinct, revision] if (precinct, int(revision)) in self.files:
                self.downloads += 1
                return 200, *self.files[precinct, int(revision)]
            case ["GET", "snapshots", "latest"] if self.snapshots:
                return 200, json.dumps({"sequence": len(self.snapshots), "snapshot": self.snapshots[-1]}).encode(), 0
            case ["PUT", "snapshots", sequence]:
                if int(sequence) != len(self.snapshots) + 1:
                    return 409, b"{}", 0
                self.snapshots.append(json.loads(body))
                return 201, b"{}", 0
        return 404, b"{}", 0


class Handler(http.server.BaseHTTPRequestHandler):
    protocol_version = "HTTP/1.1"
    disable_nagle_algorithm = True

    def do_GET(self):
        request_body = self.rfile.read(int(self.headers.get("Content-Length", 0)))
        with self.server.lock:
            status, body, delay = self.server.answer(self.command, self.path, request_body)
        time.sleep(delay)
        self.send_response(status)
        self.send_body(body)

    do_PUT = do_GET

    def send_body(self, body):
        self.send_header("Content-Length", str(len(body)))
        self.end_headers()
        self.wfile.write(body)

    def log_message(self, *_):
        pass
