# arrivals
Random arrival times for load tests, with rush hours and sudden pileups. SPEC.md describes it.
