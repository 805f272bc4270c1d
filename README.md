# backfill

Replays late partitions through parallel child processes, and collects their records into one file.
A child that crashes or stalls is restarted from its last checkpoint, and the records that it sends
again are dropped, so nothing counts twice.

Build it with `stet release -o out/backfill`.

## An example
This replay command crashes the first time that it reaches offset 7 of `orders-1`.

```sh
cat > replay.sh <<'END'
for offset in $(seq "$BACKFILL_FROM" "$BACKFILL_END"); do
  [ "$BACKFILL_PARTITION $offset" = "orders-1 7" ] && mkdir crashed 2> /dev/null && exit 1
  [ $((offset % 5)) = 0 ] && echo "checkpoint $BACKFILL_PARTITION $offset"
  echo "record $BACKFILL_PARTITION $offset amount=$offset"
done
END
cat > plan.json <<'END'
{"partitions": [
  {"name": "orders-0", "start": 100, "end": 199, "command": "sh replay.sh"},
  {"name": "orders-1", "start": 0, "end": 9, "command": "sh replay.sh"}
]}
END
out/backfill plan.json --out replayed --jobs 2
```
```text
PARTITION  STATUS    RESTARTS  RECORDS  REASON
orders-0   complete         0  100/100
orders-1   retried          1    10/10
```
`replayed/records.tsv` now has a line for each record: its partition, offset and payload, separated
by tabs. A payload is copied as it is, so it may have tabs of its own.

Each restart, abandoned partition and dropped duplicate is logged to standard error as JSON.
`LOG_LEVEL=warn` leaves out the duplicates and what children write to their standard error.

| Option | Default | |
|-|-|-|
| `--jobs N` | 4 | How many children may run at once |
| `--max-restarts N` | 3 | How many restarts in a row a partition gets. Headway starts the count again |
| `--restart-delay TIME` | 1s | The wait before a restart |
| `--stall-timeout TIME` | 1m | How long a child may go without emitting a further offset, or exiting |
| `--max-line-bytes N` | 16777216 | The longest line of a child's standard output, not counting its line feed |

The time that a long record spends waiting for the tool to read it doesn't count toward a stall. A child
that trickles a line, or floods lines that get no further, still stalls.

A child has made **headway** just if, before any bad line or stall, it did either of these:
- It moved its partition's checkpoint.
- It printed a record for an offset past its `BACKFILL_FROM`, and past every record of the partition's
  earlier children in this run. All offsets past the end count as one.

Ignored checkpoints and `empty` lines count for nothing here. A child that does neither has made no
headway even if it delivered records, so a command that always dies at the same one isn't restarted
forever.

When a child that made headway fails, its partition's count goes back to 0. So by default a partition
is abandoned when the three children after its last headway all make none, or after 3 restarts if it
never makes any. With `--max-restarts 0`, nothing is restarted. RESTARTS in the report, and `restarts`
in the log, are all of the partition's restarts in this run, so they may be more than the limit.

Each child takes five open files. If the hard limit on those (`ulimit -Hn`) has no room for `--jobs`
children, the tool runs fewer at once and logs a warning. A limit of 1,024 holds about 200. If it has
no room for even one, the tool doesn't start.

It exits with 0 if every partition is complete or retried, 1 if any was abandoned, 2 if it couldn't
start, and 3 if it couldn't write its output. If that or a signal ends a run, each child gets SIGTERM, and
SIGKILL 2 s later.

**To carry on** after a partition was abandoned or the run was killed, run the same command again.
It resumes from `replayed/checkpoints.json`. Use the records only once a run has printed its report.
To sort or edit them, make a copy. A later run refuses the folder if a partition's lines are missing or
out of order, or the saved records have changed in size, and it removes anything that was added after
them. It doesn't notice an edit to a payload that keeps the size.

## Writing a replay command
A command is run by `sh -c`. It has to emit every offset from `BACKFILL_FROM` to `BACKFILL_END`
inclusive, in order, as a record or as empty, and then exit with 0. Its standard output may only have
these lines, each ended by a line feed:

| Line | Meaning |
|-|-|
| `record PARTITION OFFSET PAYLOAD` | A record. The payload is the rest of the line, and may be left out |
| `empty PARTITION FIRST LAST` | The offsets FIRST to LAST, inclusive, have no record |
| `checkpoint PARTITION OFFSET` | All offsets before OFFSET have been emitted, and a restart may begin at OFFSET |

A child that goes past `--max-line-bytes` is stopped at once and has failed, whether or not it ever
ends that line. None of the line is written. Standard error has no such limit.

A line alone can't show that it was cut short, and a filter may declare the rest empty because its
exporter died. So a new record or empty offset is held, and is written or counted only once the same
child **vouches** for it, in one of three ways:
- It prints another whole record line for that partition, at any offset that isn't empty.
- It prints a checkpoint for that partition at a higher offset, at most one past the last that's held.
  That may be one past the end.
- It finishes the partition, by exiting with 0 after its end offset.

An `empty` line vouches for nothing. If the child fails or is stopped first, what's held isn't written
or counted in the report, and is logged with its partition and offsets. A later child or run has to
emit those offsets again, and may send a record at any of them, which is then no duplicate.

### Processes that outlive the command
What a command starts may go on printing after it exits with 0, as a filter in bash's `> >(…)` does. The
exit counts once the standard output has closed, and whatever is still running is then killed.

**A process that holds the standard output open in silence counts as a stall,** even if every record
was printed. So start a helper with `> /dev/null`. The same goes for a process that the command didn't
start, such as a shared SSH connection.

If the command fails, what it left running is killed within about a quarter of a second. Nothing is
used that's printed once the tool has begun to stop or kill any of a child's processes. The tool reads
Linux's /proc to see that a command has exited. Without that, any process that's left counts as a stall.

### Pipelines
**A cut record still passes if the command vouches for it.** A pipeline exits as its last stage does,
so it can hide a crash within its end record: the exporter dies partway through that line, the filter
ends it, and the command exits with 0.

To avoid that, have the pipeline fail if any stage does. `sh` may not have `pipefail`, so put this in
a file, and give `bash replay.sh` as the command. Here `export.sh` prints `OFFSET PAYLOAD` lines.

```bash
set -o pipefail
sh export.sh "$BACKFILL_FROM" "$BACKFILL_END" | awk -v name="$BACKFILL_PARTITION" '
  NR % 1000 == 0 { print "checkpoint", name, $1 }
  { print "record", name, $0 }'
```
- Keep the pipeline last in the file, so that its status is the command's. The status of a stage in
  `>(…)` or in the background isn't, so the tool can't tell if that one dies.
- Have a filter print a checkpoint just before the record that it names, as here. One that's printed
  straight after a record would vouch for it even if it was cut.
- Leave restarts to backfill. An exporter that the command starts again would vouch for the cut record.
- A filter has to keep every byte of a payload. Some awks cut a line at a NUL, so if yours may have one,
  try that first, or use the Perl filter below.

### Holes
Compacted and transactional topics have offsets with no record. A child has to declare those empty,
since one that skips an offset has failed. This pipeline does that for an `export.sh` that prints only
the offsets that exist, in order. awk's numbers are exact only for offsets below 2^53.

```bash
set -o pipefail
sh export.sh "$BACKFILL_FROM" "$BACKFILL_END" |
  awk -v name="$BACKFILL_PARTITION" -v due="$BACKFILL_FROM" -v end="$BACKFILL_END" '
    $1 > due { printf "empty %s %.0f %.0f\n", name, due, $1 - 1 }
    NR % 1000 == 0 { print "checkpoint", name, $1 }
    { print "record", name, $0 }
    $1 >= due { due = $1 + 1 }
    END { if (due <= end) printf "empty %s %.0f %.0f\n", name, due, end }'
```
**The tool takes the command's word for a hole, and one that's wrongly counted needs a new folder.**
A record at an offset that's counted as empty fails its child, in that run and every later one. So
keep `pipefail`, and print no checkpoint after the last `empty` line. Otherwise an exporter that dies
has the rest of its range counted as empty.

Nothing is written to records.tsv for an empty offset, and a record that's been written stays there
even if a later child declares it empty. In the report, RECORDS is the records written, over the size
of the range less the offsets counted as empty. If any row has such offsets, a column counts them:

```text
PARTITION  STATUS    RESTARTS  RECORDS  EMPTY  REASON
compacted  complete         0      3/3      7
dense      complete         0      2/2      0
```

### Slow exporters
If the exporter is slow, have each stage pass on lines at once, or the child will look stalled while they
sit in a buffer. This pipeline does, and keeps every byte. Like the one above, it declares holes, so if
your topic has none, leave out the two lines that print `empty`.

```bash
set -o pipefail
sh export.sh "$BACKFILL_FROM" "$BACKFILL_END" | perl -C0 -lne '
  BEGIN { $| = 1; ($name, $due, $end) = @ENV{qw(BACKFILL_PARTITION BACKFILL_FROM BACKFILL_END)} }
  ($offset) = split / /, $_, 2;
  print "empty $name $due ", $offset - 1 if $offset > $due;
  print "checkpoint $name $offset" if $. % 1000 == 0;
  print "record $name $_";
  $due = $offset + 1 if $offset >= $due;
  END { print "empty $name $due $end" if $due <= $end }
'
```
**Don't use mawk's `-W interactive` for this.** It joins a line that has a NUL to the next one. The first
record is then written garbled, the second may be counted as empty, and the tool can't tell.

## What's proved
Each point says where its proof stops. A **bad line** is one that has none of the forms above, is too
long, names another partition, skips an offset, or has a record at an empty offset. Nothing that a child
prints after a bad line or a stall is used.

- **Reading a line.** A line of any form above is read with the partition, offsets and payload that
  it has, unless an offset is too large or FIRST is above LAST. No other line is accepted, such as one
  without its line feed.
- **Splitting lines.** However a line's bytes arrive, it's too long just if it has more than
  `--max-line-bytes`, and otherwise comes out unchanged. No longer line is used, and no more than the
  limit is kept of one that's yet to end. Passing on each line, stopping the child at a long one, and
  the memory that the tool takes in all are only tested.
- **Vouching.** The record at a partition's next offset is accepted just when the child that printed it
  vouches for it. One child's lines never change what's held or counted for another partition, and a
  new child inherits nothing held.
- **Holes.** An offset is counted as empty just when one child has declared it so and then vouched for
  it. It has to be in the range, and not already written or held as a record. It then stays counted.
  A record at an empty offset, whether that's counted or still held, fails its child and vouches for
  nothing. So does an `empty` line that skips an offset.
- **Writing.** Whenever a run saves checkpoints, starts a child or reports, it has written exactly the
  records that it accepted, and no write has failed. For each partition, those are the offsets that it
  has got past in this run and doesn't count as empty, each once and in order.
- **Checkpoints.** A new child gets its partition's checkpoint as `BACKFILL_FROM`, and that's never past
  the first offset that's neither written nor counted as empty. A checkpoint line moves it to the offset
  named, unless that's backward, past that first offset or past the end. No other line moves it.
- **Finishing.** A run finishes a partition just when one child has emitted the end offset and exited
  with 0, with no bad line or stall. Each offset is then written once or counted as empty, and never
  both. Only such a partition, or one that an earlier run finished, is saved as finished or has the
  status complete or retried. Printing the table and the exit code are only tested.
- **Children.** A child is started only while fewer than `--jobs` are running, and only for an
  unfinished partition that has none. One counts as running until its exit is reported. That all its
  processes are gone by then is only tested.
- **Ending a child.** Once a child has been sent a signal, nothing more that's read from its standard
  output is passed on. It gets SIGKILL only when its grace period is over, when its command is seen to
  have failed, or when that's seen to have succeeded and the output has closed. A run stops its children
  even if its output fails. Seeing how a command ended, and that stopping takes SIGTERM and 2 s, are
  only tested.
- **Open files.** `--jobs` is lowered only if the tool finds room for fewer children than the plan could
  run at once, and then only to that number. That so many really fit under the limit is only tested.
- **Restarts.** The report has each partition of the plan, with the restarts that were really made.
  None is restarted more than `--max-restarts` times since its latest headway, and none is abandoned
  sooner, except at a signal. Whatever its children print, a partition has at most `--max-restarts`
  restarts, and twice that many more for each offset that's written or counted as empty. That a run ends,
  because children are stopped at a stall or a bad line, is only tested.
- **Headway.** A failed child starts its partition's count again just if it made headway, as that's
  defined above. Its failure then never abandons the partition, unless `--max-restarts` is 0.
- **Saving.** The records are synced to the disk before checkpoints are saved, and their size is saved
  too. A run that reports has saved the progress in its report, with a count and a 64-bit checksum in
  place of each partition's empty offsets.
- **Resuming.** A run checks the records file, cuts it back to the saved size, and begins from the
  saved progress. A new partition begins at its start, and a changed range is refused. The offsets that
  the file leaves out are taken as empty, and checked against the saved count and checksum, which a
  wrong set has about one chance in 2^64 of passing. That the check refuses missing, repeated or
  reordered lines is only tested, and it doesn't look at payloads.

The proofs are about one run. That the next run reads back what was saved, and so repeats and skips
nothing after a kill, a power cut or a full disk, is only tested. So are reading the plan, the lock on
the folder, signals, delays and logging.

Deciding that a child has stalled isn't proved either, so no point above rules out stopping a healthy
child. It's tested with long records, trickles and floods, both alone and beside busy children.

The tests compare whole runs with a model, cut a pipeline's input at every byte, and simulate faults
with children that send everything again and with children that begin at `BACKFILL_FROM`. They also
run the built tool on 4 million records, on 2 million holes, on 2,000 partitions and through 999
restarts, and suspend it while children print. They start a filter in six ways, and end its command in
eight. They run it with lines that never end, and under each limit on open files from too few for one
child to enough for five. The pipelines are read from this file, and run on payloads with every byte.
Those for holes are also run with an exporter that dies after each of its bytes.

The options, the plan and the saved checkpoints are checked at run time, as they're read.
