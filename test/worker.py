# Runs the built program, for the tests and the demo.
import json
import os
import subprocess
import time


class Worker:
    """A running worker, which is killed when its `with` block ends.

    It gets both services from `services`, unless `publishing` is given. It logs to the file that `log` names, or with
    None to standard error.
    """

    def __init__(self, services, command, publishing=None, log="log", env=None):
        settings = {
            "COLLECTION_URL": services.url,
            "COLLECTION_TOKEN": "a",
            "PUBLISHING_URL": (publishing or services).url,
            "PUBLISHING_TOKEN": "b",
        }
        self.log_file = log
        stderr = open(log, "w") if log else None
        self.process = subprocess.Popen(command, env=os.environ | settings | (env or {}), stderr=stderr)

    def __enter__(self):
        return self

    def __exit__(self, *_):
        self.process.kill()
        self.process.wait()

    def log(self):
        if not self.log_file:
            return ""
        with open(self.log_file, errors="replace") as file:
            return file.read()

    def stop(self):
        """Stops it as a clerk would, and returns its exit code."""
        self.process.terminate()
        return self.process.wait(15)


def wait_until(is_done, *workers, patience):
    """Fails if one of the workers exits first, or `patience` seconds pass."""
    deadline = time.monotonic() + patience
    while not is_done():
        for worker in workers:
            assert worker.process.poll() is None and time.monotonic() < deadline, worker.log()[-2000:]
        time.sleep(0.1)


def write_election(election):
    with open("election.json", "w", encoding="utf-8") as file:
        json.dump(election, file, ensure_ascii=False)


def command(*options, folder="state"):
    """The command that runs the program under test, on the file that `write_election` wrote."""
    return [os.environ["PROGRAM"], "election.json", folder, *options]


def run_progress():
    """Returns what --progress prints, and fails unless it exits with 0 and logs nothing."""
    run = subprocess.run(command("--progress"), capture_output=True, text=True, timeout=60)
    assert run.returncode == 0 and run.stderr == "", run.stderr[-2000:]
    return run.stdout
