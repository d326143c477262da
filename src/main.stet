// precincts ELECTION
import cli
import io
import settings
import ./election { Election }

// Imports precinct results, and publishes the county's totals.
data Options {
  election: cli.File,  // a JSON file of the expected precincts and contests
}

Options is cli.Cli { election as "ELECTION" }

fn main() -> u8 {
  options = cli.read<Options>("precincts") catch e { return cli.report(e) }
  expected = settings.json_file<Election>(options.election.path()) catch e {
    return io.report(2, "precincts: {e}")
  }

  Log.line("expecting {expected.precincts.size} precincts in {expected.id}")
  0
}
