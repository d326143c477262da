// The one tally that all of the worker's tasks share. No other task runs during a call of this
// port, so a snapshot can't see half of a correction.
import ./tally { Tally }

pub shared port County = Tally { standing, receive, snapshot }
