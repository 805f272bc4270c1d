# Notes

## Open questions about the spec
- **Can a partition have holes in its offsets?** The spec speaks of "the first offset not yet
  written", so this program takes offsets to be consecutive and in order. A child that jumps ahead
  has failed, since a hole can't be told from a lost record. A compacted topic can't be replayed.
- **Is the end offset part of the range?** It is here, since a child has to emit it.
- **What does "retried" mean in the report?** Here, finished after at least one restart. "Complete"
  is finished with none, and "abandoned" is anything that didn't finish.

## Rules that must always hold
1. No record counts twice: a partition and offset pair is in the output at most once.
2. Nothing is skipped: a restart resumes no later than the first offset not yet written.
3. A checkpoint is recorded only after its records have reached the output.
4. No more children run at once than the limit allows.
5. A partition is reported as finished only after one child has emitted its end offset and exited
   cleanly, and all of its records are in the output.
6. Half a record never passes for a whole one, wherever a child dies.
7. A child that keeps crashing or stalling can't hold up the run forever.
