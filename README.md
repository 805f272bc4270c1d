# backfill

Replays late partitions through parallel child processes. SPEC.md describes it.
