# Precincts
A worker that imports precinct election results, and publishes the county's totals. SPEC.md describes it.
