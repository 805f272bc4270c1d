# backfill

When a late delivery has left a stream pipeline without some of its partitions, backfill replays them.
You give it a range of offsets and a replay command for each partition. It runs several of those commands
at once, as its **children**, and collects their records into one file. A child that crashes or stalls is
restarted from its last checkpoint. The records that it sends again are dropped, so nothing counts twice.

## Running a backfill
Build the tool with `stet release -o out/backfill`. Then give it a plan, and a folder for its output.

### An example
This replay command crashes the first time that it reaches offset 7 of `orders-1`.

```sh
cat > replay.sh <<'END'
for offset in $(seq "$BACKFILL_FROM" "$BACKFILL_END"); do
  [ "$BACKFILL_PARTITION $offset" = "orders-1 7" ] && mkdir crashed 2> /dev/null && exit 1
  [ $((offset % 5)) = 0 ] && echo "checkpoint $BACKFILL_PARTITION $offset"
  echo "record $BACKFILL_PARTITION $offset amount=$offset"
done
END
cat > plan.json <<'END'
{"partitions": [
  {"name": "orders-0", "start": 100, "end": 199, "command": "sh replay.sh"},
  {"name": "orders-1", "start": 0, "end": 9, "command": "sh replay.sh"}
]}
END
out/backfill plan.json --out replayed --jobs 2
```
```text
PARTITION  STATUS    RESTARTS  RECORDS  REASON
orders-0   complete         0  100/100
orders-1   retried          1    10/10
```
`replayed/records.tsv` now has a line for each record: its partition, offset and payload, separated
by tabs. A payload is copied as it is, so it may have tabs of its own.

The report above goes to standard output. Each restart, abandoned partition and dropped duplicate is also
logged to standard error as JSON. `LOG_LEVEL=warn` leaves out the duplicates, and what children write to
their standard error.

### The plan
The plan is a JSON file with a list of `partitions`. Each has these four fields, and no others.

| Field | Meaning |
|-|-|
| `name` | This tags the partition's records. It can't be empty, be listed twice, or have a space or an ASCII control character. |
| `start` | This is the first offset to replay. Offsets go from 0 to 2^63 − 2. |
| `end` | This is the last offset to replay, so it's included. It can't be below `start`. |
| `command` | This shell command prints the records. See [Writing a replay command](#writing-a-replay-command). |

### The report
The report has a row for each partition, in the plan's order, with one of three statuses.

| Status | Meaning |
|-|-|
| `complete` | The partition finished with no restart in this run. |
| `retried` | It finished after one or more restarts. Its records are just as complete. |
| `abandoned` | It didn't finish, because it ran out of restarts or the run was interrupted. |

RESTARTS counts all of the partition's restarts in this run. RECORDS is how many of its records are
written, out of how many there should be. REASON says how an abandoned partition last failed.

### Exit codes
| Code | Meaning |
|-|-|
| 0 | Every partition is complete or retried. |
| 1 | At least one partition was abandoned. |
| 2 | The tool couldn't start, for example because it refused the plan, an option or the folder. |
| 3 | The tool couldn't write its output, and there's no report. |

If failed output or a signal ends a run, each child gets SIGTERM, and SIGKILL 2 s later.

### Carrying on
To carry on after a partition was abandoned or the run was killed, run the same command again. It resumes
from `checkpoints.json` in the output folder. You may mend a partition's command first, but a changed range
is refused.

Use the records only once a run has printed its report. To sort or edit them, make a copy. A later run
refuses the folder if a partition's lines are missing or out of order, or the saved records have changed
in size, and it removes anything that was added after them. It doesn't notice an edit to a payload that
keeps the size.

### Options
| Option | Default | Meaning |
|-|-|-|
| `--jobs N` | 4 | This many children may run at once. |
| `--max-restarts N` | 3 | A partition gets this many restarts in a row. Headway starts the count again. |
| `--restart-delay TIME` | 1s | The tool waits this long before a restart. |
| `--stall-timeout TIME` | 1m | A child has stalled if it goes this long without emitting a further offset or exiting. |
| `--max-line-bytes N` | 16777216 | A line of a child's standard output may be this long, not counting its line feed. |

### Restarts and headway
A child has made **headway** just if, before any bad line or stall, it did either of these:
- It moved its partition's checkpoint.
- It printed a record for an offset past the one that it was told to begin at, and past every record of
  the partition's earlier children in this run. All offsets past the end count as one.

Ignored checkpoints and `empty` lines count for nothing here. A child that does neither has made no
headway even if it delivered records, so a command that always dies at the same one isn't restarted
forever.

When a child that made headway fails, its partition's count goes back to 0. So by default a partition
is abandoned when the three children after its last headway all make none, or after 3 restarts if it
never makes any. With `--max-restarts 0`, nothing is restarted. RESTARTS in the report, and `restarts`
in the log, never go back to 0, so they may be more than the limit.

### Open files
Each child takes five open files. If the hard limit on those (`ulimit -Hn`) has no room for `--jobs`
children, the tool runs fewer at once and logs a warning. A limit of 1,024 holds about 200. If it has
no room for even one, the tool doesn't start.

## Writing a replay command
A command is run by `sh -c`, with its partition's name in `BACKFILL_PARTITION`. It has to emit every
offset from `BACKFILL_FROM` to `BACKFILL_END` inclusive, in order, as a record or as empty, and then exit
with 0. `BACKFILL_FROM` is the partition's latest checkpoint, or its start if it has none. The command's
standard output may only have these lines, each ended by a line feed:

| Line | Meaning |
|-|-|
| `record PARTITION OFFSET PAYLOAD` | This is a record. The payload is the rest of the line, and may be left out. |
| `empty PARTITION FIRST LAST` | The offsets FIRST to LAST, inclusive, have no record. |
| `checkpoint PARTITION OFFSET` | All offsets before OFFSET have been emitted, and a restart may begin at OFFSET. |

A **bad line** is one that has none of these forms, is too long, names another partition, skips an offset,
or has a record at an empty offset. A child that prints one is stopped, and has failed. Nothing that it
prints after that, or after it stalls, is used.

A child that goes past `--max-line-bytes` is stopped at once, whether or not it ever ends that line. None
of the line is written. Standard error has no such limit.

### Vouching
A line alone can't show that it was cut short, and a filter may declare the rest empty because its
exporter died. So a new record or empty offset is held, and is written or counted only once the same
child **vouches** for it, in one of three ways:
- It prints another whole record line for that partition, at any offset that isn't empty.
- It prints a checkpoint for that partition at a higher offset, at most one past the last that's held.
  That may be one past the end.
- It finishes the partition, by exiting with 0 after its end offset.

An `empty` line vouches for nothing. If the child fails or is stopped first, what's held isn't written
or counted in the report, and is logged with its partition and offsets. A later child or run has to
emit those offsets again, and may send a record at any of them, which is then no duplicate.

### Stalls
A child that trickles a line, or floods lines that get no further, stalls just as a silent one does. The
time that a long record spends waiting for the tool to read it doesn't count toward a stall. While the tool
is fully busy, it can't tell that from a trickle in large pieces, of 4 KB or more. So such a trickle may
stall late, or finish its line first.

### Processes that outlive the command
What a command starts may go on printing after it exits with 0, as a filter in bash's `> >(…)` does. The
exit counts once the standard output has closed, and whatever is still running is then killed.

**A process that holds the standard output open in silence counts as a stall,** even if every record
was printed. So start a helper with `> /dev/null`. The same goes for a process that the command didn't
start, such as a shared SSH connection.

If the command fails, what it left running is killed within about a quarter of a second. Nothing is
used that's printed once the tool has begun to stop or kill any of a child's processes. The tool reads
Linux's /proc to see that a command has exited. Without that, any process that's left counts as a stall.

### Pipelines
**A cut record still passes if the command vouches for it.** A pipeline exits as its last stage does,
so it can hide a crash within its end record: the exporter dies partway through that line, the filter
ends it, and the command exits with 0.

To avoid that, have the pipeline fail if any stage does. `sh` may not have `pipefail`, so put this in
a file, and give `bash replay.sh` as the command. Here `export.sh` prints `OFFSET PAYLOAD` lines.

```bash
set -o pipefail
sh export.sh "$BACKFILL_FROM" "$BACKFILL_END" | awk -v name="$BACKFILL_PARTITION" '
  NR % 1000 == 0 { print "checkpoint", name, $1 }
  { print "record", name, $0 }'
```
- Keep the pipeline last in the file, so that its status is the command's. The status of a stage in
  `>(…)` or in the background isn't, so the tool can't tell if that one dies.
- Have a filter print a checkpoint just before the record that it names, as here. One that's printed
  straight after a record would vouch for it even if it was cut.
- Leave restarts to backfill. An exporter that the command starts again would vouch for the cut record.
- A filter has to keep every byte of a payload. Some awks cut a line at a NUL, so if yours may have one,
  try that first, or use the Perl filter below.

### Holes
Compacted and transactional topics have offsets with no record. A child has to declare those empty,
since one that skips an offset has failed. This pipeline does that for an `export.sh` that prints only
the offsets that exist, in order. awk's numbers are exact only for offsets below 2^53.

```bash
set -o pipefail
sh export.sh "$BACKFILL_FROM" "$BACKFILL_END" |
  awk -v name="$BACKFILL_PARTITION" -v due="$BACKFILL_FROM" -v end="$BACKFILL_END" '
    $1 > due { printf "empty %s %.0f %.0f\n", name, due, $1 - 1 }
    NR % 1000 == 0 { print "checkpoint", name, $1 }
    { print "record", name, $0 }
    $1 >= due { due = $1 + 1 }
    END { if (due <= end) printf "empty %s %.0f %.0f\n", name, due, end }'
```
**The tool takes the command's word for a hole, and one that's wrongly counted needs a new folder.**
A record at an offset that's counted as empty fails its child, in that run and every later one. So
keep `pipefail`, and print no checkpoint after the last `empty` line. Otherwise an exporter that dies
has the rest of its range counted as empty.

Nothing is written to records.tsv for an empty offset, and a record that's been written stays there
even if a later child declares it empty. In the report, RECORDS is the records written, over the size
of the range less the offsets counted as empty. If any row has such offsets, a column counts them:

```text
PARTITION  STATUS    RESTARTS  RECORDS  EMPTY  REASON
compacted  complete         0      3/3      7
dense      complete         0      2/2      0
```

### Slow exporters
If the exporter is slow, have each stage pass on lines at once, or the child will look stalled while they
sit in a buffer. This pipeline does, and keeps every byte. Like the one above, it declares holes, so if
your topic has none, leave out the two lines that print `empty`.

```bash
set -o pipefail
sh export.sh "$BACKFILL_FROM" "$BACKFILL_END" | perl -C0 -lne '
  BEGIN { $| = 1; ($name, $due, $end) = @ENV{qw(BACKFILL_PARTITION BACKFILL_FROM BACKFILL_END)} }
  ($offset) = split / /, $_, 2;
  print "empty $name $due ", $offset - 1 if $offset > $due;
  print "checkpoint $name $offset" if $. % 1000 == 0;
  print "record $name $_";
  $due = $offset + 1 if $offset >= $due;
  END { print "empty $name $due $end" if $due <= $end }
'
```
**Don't use mawk's `-W interactive` for this.** It joins a line that has a NUL to the next one. The first
record is then written garbled, the second may be counted as empty, and the tool can't tell.

## What is proved
These hold for every input, within one run. The next section says where each proof stops.

- **Reading a line.** A line of any form above is read with the partition, offsets and payload that it
  has, unless an offset is too large or FIRST is above LAST. No other line is accepted, such as one
  without its line feed.
- **Splitting lines.** However a line's bytes arrive, it's too long just if it has more than
  `--max-line-bytes`, and otherwise comes out unchanged. No longer line is used, and no more than the
  limit is kept of one that's yet to end.
- **Vouching.** The record at a partition's next offset is accepted just when the child that printed it
  vouches for it. One child's lines never change what's held or counted for another partition, and a
  new child inherits nothing held.
- **Holes.** An offset is counted as empty just when one child has declared it so and then vouched for
  it. It has to be in the range, and not already written or held as a record. It then stays counted.
  A record at an empty offset, whether that's counted or still held, fails its child and vouches for
  nothing. So does an `empty` line that skips an offset.
- **Writing.** Whenever a run saves checkpoints, starts a child or reports, it has written exactly the
  records that it accepted, and no write has failed. For each partition, those are the offsets that it
  has got past in this run and doesn't count as empty, each once and in order.
- **Checkpoints.** A new child gets its partition's checkpoint as `BACKFILL_FROM`, and that's never past
  the first offset that's neither written nor counted as empty. A checkpoint line moves it to the offset
  named, unless that's backward, past that first offset or past the end, or the child is being stopped.
  No other line moves it.
- **Finishing.** A run finishes a partition just when one child has emitted the end offset and exited
  with 0, and wasn't being stopped for a bad line or a stall. Each offset is then written once or counted
  as empty, and never both. Only such a partition, or one that an earlier run finished, is saved as
  finished or has the status complete or retried.
- **Starting a child.** A child is started only while fewer than `--jobs` are running, and only for an
  unfinished partition that has none. One counts as running until its exit is reported.
- **Ending a child.** Once a child has been sent a signal, nothing more that's read from its standard
  output is passed on. It's sent SIGKILL only when its grace period is over, when its command is seen to
  have failed, or when that's seen to have succeeded and the output has closed. A run takes the step that
  stops its children even if its output fails.
- **Open files.** `--jobs` is lowered only if the tool finds room for fewer children than the plan could
  run at once, and then only to that number.
- **Restarts.** The run's result has each partition of the plan, with the restarts that were really made.
  None is restarted more than `--max-restarts` times since its latest headway, and none is abandoned
  sooner, except at a signal. Whatever its children print, a partition has at most `--max-restarts`
  restarts, and twice that many more for each offset that's written or counted as empty.
- **Headway.** A failed child starts its partition's count again just if it made headway, as that's
  defined above. Its failure then never abandons the partition, unless `--max-restarts` is 0.
- **Saving.** The records are synced to the disk before checkpoints are saved, and their size is saved
  too. A run that reports has saved the progress in its report, with a count and a checksum in place of
  each partition's empty offsets.
- **Resuming.** A run begins only after its check of the records file has passed. It cuts that file back
  to the saved size, and begins from progress that matches what was saved, including that count and
  checksum. A new partition begins at its start, and a changed range is refused.

## What is only tested
- **Stalls.** Deciding that a child has stalled isn't proved, so nothing above rules out stopping a healthy
  child. It's tested with long records, trickles and floods, both alone and beside busy children, and
  while the tool is suspended.
- **That a run ends.** This relies on stopping children at a stall or a bad line, which is only tested.
- **Splitting lines.** Passing on each line, stopping the child at a long one, and the memory that the tool
  takes in all are tested, including with lines that never end.
- **Ending a child.** Tests cover seeing how a command ended, that stopping takes SIGTERM and 2 s, and that
  all of a child's processes are gone when its exit is reported. They start a filter in six ways, and end
  its command in eight.
- **Open files.** That so many children really fit is tested under each limit, from too few for one child
  to enough for five.
- **Resuming.** That the next run reads back what was saved, and so repeats and skips nothing, is tested
  with simulated kills, power cuts and full disks. So is that its check refuses missing, repeated or
  reordered lines. That check doesn't look at payloads, and a wrong set of empty offsets has about one
  chance in 2^64 of passing it.
- **The report.** Printing the table and choosing the exit code are only tested.
- **The rest.** So are reading the plan, the lock on the folder, signals, delays and logging. The options,
  the plan and the saved checkpoints are checked at run time, as they're read.
- **This file's example and pipelines.** The tests read them from here. They run the pipelines on payloads
  with every byte, and with an exporter that dies after each of its bytes.

The tests also compare whole runs with a model. They run the built tool on 4 million records, on 2 million
holes, on 2,000 partitions and through 999 restarts.

To check all of this, run `stet prove --thorough` and then `stet test --thorough --scripts`.
