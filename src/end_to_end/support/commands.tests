// What the clerk does: editing the election file, starting and stopping workers and reading logs.
import server/scenarios {
  CommandResult, HostProcess, Peers, becomes_true, run_command, start_command, write_file,
}
import ./services { Services }

with scenarios
with Peers = Services {}

// Replaces the election file, and checks the snapshots that follow against the new one.
pub fn use_election(file: Str) {
  write_file("election.json", file)
  Peers.election = file
}

pub fn start_worker(options: Str = "") -> HostProcess {
  start_command("election.json state {options}")
}

pub fn stop(worker: HostProcess) {
  worker.signal(:term)
  expect worker.wait_for_exit(10s) is not none
}

// Whether the worker has logged this text, or does within the limit.
pub fn logs(worker: HostProcess, limit: Duration, text: Str) -> Bool {
  becomes_true(limit, () => worker.stderr().contains(text))
}

pub fn run_progress(options: Str = "") -> CommandResult {
  run_command("election.json state --progress {options}")
}

// The result of a command that prints these lines, logs nothing and exits with 0.
pub fn printed(lines: [Str]) -> CommandResult { CommandResult { stdout: lines.join("\n") + "\n" } }
