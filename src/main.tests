// These tests run the real main on a simulated machine.
import server/scenarios { CommandResult, run_command, write_file }

with scenarios

const election_file = `{"id":"e1","precincts":["p1"],"contests":[{"name":"M","choices":["A"]}]}`

fn with_tool(scene: fn()) {
  scenarios.run(main, autostart: false, files: [("election.json", election_file)], scene)
}

test "it reads the election, and refuses one with a mistake" {
  with_tool(() => {
    expect run_command("election.json") == CommandResult { stderr: "expecting 1 precincts in e1\n" }

    write_file("election.json", election_file.replace(`"p1"`, `"p1","p1"`))
    run = run_command("election.json")
    expect run.exit_code == 2 and run.stderr.contains("lists a precinct twice")
  })
}
