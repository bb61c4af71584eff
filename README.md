# Row Rebalance Run

Plans new phases for the servers in a data-center row. SPEC.md describes it.
