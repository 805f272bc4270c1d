# Notes

## Rules that must always hold
1. **Nothing counts twice.** A partition and offset pair is in the output at most once. Each offset of a
   finished partition is either in the output or counted as empty, never both, however its children or
   earlier runs died.
2. **Nothing is skipped.** A checkpoint is recorded only after its records have reached the output, and a
   restart resumes no later than the first offset that's neither written nor counted as empty.
3. **Only the child's own word counts.** No record is written, and no offset is counted as empty, unless
   the child that sent it vouched for it in one of README.md's three ways. A line with no line feed is
   never used, and nor is one that's printed because the tool ended part of the child.
4. **The report is true.** A partition is reported as finished only after one child has emitted its end
   offset and exited cleanly, and all of its records are in the output. The restarts that are reported
   are just those that were made.
5. **Headway earns restarts, and nothing else does.** Unless `--max-restarts` is 0, a partition whose
   children each make headway, as README.md defines it, is never abandoned for want of restarts. A child
   that keeps crashing or stalling can't hold up the run forever, whatever it prints.
6. **A healthy child isn't stopped.** One that prints a record within the line limit as fast as the tool
   reads it hasn't stalled, however busy the others are.
7. **There are never too many children.** No more run at once than `--jobs` allows. No partition loses a
   restart, and no run loses its report, because more were started than there were open files for.
8. **No child's output can take the run down.** A line within the limit is read whole, and no part of a
   longer one reaches the output, however the bytes arrive. Whatever a child prints, the other partitions
   still finish. The memory that's held for it is at most a small multiple of the line limit, plus a fixed
   amount, plus a few dozen bytes for each separate stretch of offsets counted as empty. No cost grows
   with a stretch's length.
9. **Children get to clean up.** However a run ends, short of the tool being killed outright, each running
   child gets SIGTERM and its 2 s before SIGKILL.

## Other rules

### The output
- Each partition's records are in order in the output, but partitions are interleaved. An abandoned
  partition's records stay there.

### A child's lines
- A record line that skips an offset still vouches for all that's held. An `empty` line that skips one
  doesn't. Either fails the child even if it lies past the end, so long as an offset is still expected.
- A record at the offset of a held record vouches for it, and is a duplicate.
- Records before the start, or after the end once that's written, are dropped, and logged at `debug`.
- The part of an `empty` line that's outside the range, or at offsets already written, held or counted as
  empty, is ignored, and isn't logged. One that covers the end offset always counts as emitting it.
- Offsets past the end are never held. So after an `empty` line that runs past the end, a checkpoint
  vouches for nothing if it's more than one past the end.
- A checkpoint is ignored if it's ahead of what's written or counted as empty (with a warning), behind an
  earlier one, or past the end. So a child that crashes after its end offset is restarted, and has to emit
  it again, even if a checkpoint just past the end vouched for it.
- A checkpoint may name one more than the largest offset. An `empty` line may not.
- A last line with no line feed is dropped, even after a clean exit.
- The line limit is at least 1, and counts a carriage return. It may change between runs, and a folder
  with longer records still resumes and keeps them.
- What isn't vouched for is logged at `warn`, even if a signal or failed output ends the run.
- A child's standard error is logged as it's read, so a line that comes in pieces is logged in pieces, and
  a character that's split between them is lost. A long piece is cut at about 1,000 bytes.

### Stalls
- Only a higher offset than that child's earlier ones, up to the end, puts off a stall. It does so as it
  arrives, and may be a duplicate. An `empty` line counts as its last offset within the range, so one
  that's wholly outside the range doesn't put it off. Nor do checkpoints.
- Time in which the tool itself is held up, by its disk, an unread log or Ctrl-Z, counts toward a stall
  for at most half a second each time.
- Time in which the tool is busy doesn't count toward a stall for a child that then has 4 KB or more
  waiting to be read, as its pipe may have been full. That holds for the line that it's printing, and for
  just one line since its last further offset that got no further. Standard error earns no such time.

### Starting and restarting children
- A child that can't be started has failed, and uses up a restart like any other.
- A partition gives up its slot while it waits to restart, and then goes ahead of unstarted ones.
- A record can be headway even if it's a duplicate or isn't vouched for. A record that skips an offset
  can't, and later children don't have to get past one.
- The room for children is worked out once, as a run begins, and files that the tool inherited count
  against it. At least 150 have to fit under a limit of 1,024. There's one warning, with the jobs asked
  for and used, and none if all the unfinished partitions fit. So a run that needs no child isn't refused
  for want of room.

### Ending a child or a run
- Stopping a child sends SIGTERM to all its processes, and SIGKILL 2 s later. What's left once a command
  has failed, or has exited with 0 and its standard output has closed, gets just SIGKILL.
- A child that's already being stopped keeps its first reason.
- A command that closes its standard output isn't killed for that. Its exit is still waited for.
- SIGINT, SIGTERM, SIGHUP, SIGQUIT and SIGXCPU stop the children, save, and report what's unfinished as
  abandoned. The tool then ends by that signal.
- Ctrl-C is ignored while the children are being stopped at the end of a run. At other times a second one
  kills the tool outright. So does any other fatal signal, or being held up for 30 s after the first.

### Later runs
- Checkpoints are saved about once a second, and at the end. After a kill, the next run cuts the output
  back to the last save, with a warning, and replays the rest. So don't follow records.tsv as it grows.
- Restarts and headway are counted for each run, so it doesn't matter how far an earlier run's children
  got. A partition that an earlier run finished is reported as complete with 0 restarts, and isn't run
  again.
- An output folder is refused if another run has it, or if its two files disagree.
- The two files agree if records.tsv, up to its saved size, has a whole line for each written offset and
  no other, so none at an empty offset, with each partition's in order.
- If checkpoints.json has no count of a partition's empty offsets, it resumes with none counted as empty.
