# Mine shaft hoist

A simulated pair of ore buckets on one winding drum, which callers poll and command over TCP.
