# Notes

## Open questions about the spec
None.

## Rules that must always hold
1. No record counts twice: a partition and offset pair is in the output at most once.
2. Nothing is skipped: a restart resumes no later than the first offset that's neither written nor
   counted as empty.
3. A checkpoint is recorded only after its records have reached the output.
4. No more children run at once than the limit allows.
5. A partition is reported as finished only after one child has emitted its end offset and exited
   cleanly, and all of its records are in the output.
6. No record is in the output unless the child that sent it vouched for it, in one of the three
   ways that README.md gives. A line with no line feed is never a record, and vouches for nothing.
7. Each offset of a finished partition is either in the output exactly once or counted as empty,
   never both, however its children or earlier runs died.
8. A child that keeps crashing or stalling can't hold up the run forever.
9. Whatever a child prints, the memory that's held for it is bounded by a small multiple of the line
   limit, plus a fixed amount, plus a few dozen bytes for each separate stretch of offsets counted
   as empty, and the other partitions still finish. No cost grows with a stretch's length.
10. A line within the limit is read whole, and no part of a longer one reaches the output, however
    the bytes arrive.
11. No partition loses a restart, and no run loses its report, because more children were started
    than there were open files for.
12. No offset counts as empty unless a child declared it so and then vouched for it.
13. Unless `--max-restarts` is 0, a partition whose children each move its checkpoint, or print a record
    past their `BACKFILL_FROM` and past all earlier ones, is never abandoned for want of restarts.
    Running ever further past the end doesn't count, because of rule 8.
14. The restarts that are reported are just those that were made.
15. No offset is counted as empty, and no cut record is written, because the tool ended part of a child.
16. A child that prints a record within the line limit as fast as the tool reads it hasn't stalled,
    however busy the others are.
17. An ignored checkpoint, or an `empty` line that isn't vouched for, never earns more restarts.
18. However a run ends, short of the tool being killed outright, each running child gets SIGTERM and its
    2 s before SIGKILL.

## Other rules
- "Complete" is finished with no restart, "retried" is finished after one or more, and "abandoned" is
  anything that didn't finish.
- Offsets go from 0 to 2^63 − 2, and a checkpoint may name one more. An `empty` line may not.
- A name can't be empty, be listed twice, or have a space or an ASCII control character. A plan with
  an unknown field is refused.
- A child is stopped, and has failed, if it skips an offset, names another partition or prints any
  other line, even a blank one. Nothing that it prints after that, or after it stalls, is used.
- A record line that skips an offset still vouches for all that's held. An `empty` line that skips one
  doesn't. Either fails the child even if it lies past the end, so long as an offset is still due.
- The part of an `empty` line that's outside the range, or at offsets already written, held or counted
  as empty, is ignored, and isn't logged. One that covers the end offset always counts as emitting it.
- Offsets past the end are never held. So after an `empty` line that runs past the end, a checkpoint
  vouches for nothing if it's more than one past the end.
- A record at an offset that's held as empty or counted as empty fails the child, and vouches for
  nothing. One at the offset of a held record vouches, and is a duplicate.
- A record or empty offsets that aren't vouched for are logged at `warn`, even if a signal or failed
  output ends the run.
- A line that's too long is like any other bad line, whatever it has in it. The limit is at least 1
  and counts bytes, including a carriage return. A child that's already being stopped keeps its first
  reason.
- The line limit may change between runs. A folder with longer records still resumes, and keeps them.
- A child's standard error is logged as it's read, so a line that comes in pieces is logged in pieces,
  and a character that's split between them is lost. A long piece is cut at about 1,000 bytes.
- A last line with no line feed is dropped, even after a clean exit.
- Records before the start, or after the end once that's written, are dropped, and logged at `debug`.
- A checkpoint is ignored if it's ahead of what's written or counted as empty (with a warning), behind
  an earlier one, or past the end. So a child that crashes after its end offset is restarted, and has
  to emit it again, even if a checkpoint just past the end vouched for it.
- Only a higher offset than that child's earlier ones, up to the end, puts off a stall. It does so as
  it arrives, and may be a duplicate. An `empty` line counts as its last offset within the range, so
  one that's wholly outside the range doesn't put it off. Nor do checkpoints.
- Time in which the tool itself is held up, by its disk, an unread log or Ctrl-Z, counts toward a stall
  for at most half a second each time.
- Time in which the tool is busy doesn't count toward a stall for a child that then has 4 KB or more
  waiting to be read, as its pipe may have been full. That holds for the line that it's printing, and for
  just one line since its last further offset that got no further. Standard error earns no such time.
- Stopping a child sends SIGTERM to all its processes, and SIGKILL 2 s later. What's left once a command
  has failed, or has exited with 0 and its standard output has closed, gets just SIGKILL.
- A command that closes its standard output isn't killed for that. Its exit is still waited for.
- A child that can't be started has failed, and uses up a restart like any other.
- A record can be headway even if it's a duplicate or isn't vouched for. A bad line can't, so nor can a
  record that skips an offset, and later children don't have to get past one.
- The room for children is worked out once, as a run begins, and files that the tool inherited count
  against it. At least 150 have to fit under a limit of 1,024. There's one warning, with the jobs
  asked for and used, and none if all the unfinished partitions fit. So a run that needs no child
  isn't refused for want of room.
- A partition gives up its slot while it waits to restart, and then goes ahead of unstarted ones.
- Each partition's records are in order in the output, but partitions are interleaved.
- An abandoned partition's records stay in the output.
- Checkpoints are saved about once a second, and at the end. After a kill, the next run cuts the
  output back to the last save and replays the rest, so don't follow records.tsv as it grows.
- SIGINT, SIGTERM, SIGHUP, SIGQUIT and SIGXCPU stop the children, save, and report what's unfinished as
  abandoned. The tool then ends by that signal. A run whose output fails stops the children in the same
  way, and prints no report.
- Ctrl-C is ignored while the children are being stopped at the end of a run. At other times a second one
  kills the tool outright. So does any other fatal signal, or being held up for 30 s after the first.
- Restarts and headway are counted for each run, so it doesn't matter how far an earlier run's children
  got. A partition that an earlier run finished is reported as complete with 0 restarts, and isn't run
  again.
- An output folder is refused if another run has it, if its two files disagree, or if it has one of
  the plan's partitions with another range. A partition's command may change between runs.
- The two files agree if records.tsv, up to its saved size, has a whole line for each written offset
  and no other, so none at an empty offset, with each partition's in order. Payloads aren't compared.
  Anything after that size is removed, with a warning, whoever added it.
- A folder that was saved before there were `empty` lines resumes, with no offset counted as empty.
