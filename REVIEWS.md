# Reviews

## 2027-01-07, at d061c30
One bug was found. In no run was a record written twice, or lost without warning, outside the gaps
that are listed for the owner below.

### Bug: a healthy child with a long record is killed as stalled when the other children are busy
**Input.** One partition prints a 15 MB record at once, which is within the default line limit, while
63 others print short records. The run takes about 40 s on 4 cores, and writes 4 GB.

```sh
python3 - <<'END'
import json
open("bigrec", "w").write("record big 0 " + "x" * 15_000_000 + "\n")
busy = 'seq $BACKFILL_FROM $BACKFILL_END | sed "s/^/record $BACKFILL_PARTITION /"'
plan = [{"name": "big", "start": 0, "end": 0, "command": "cat bigrec"}]
plan += [{"name": f"p{n}", "start": 0, "end": 4_999_999, "command": busy} for n in range(63)]
json.dump({"partitions": plan}, open("plan.json", "w"))
END
tmp/main plan.json --out replayed --jobs 64 --stall-timeout 5s 2> log
```

**The right answer** is `big complete 0 1/1`. Its child neither crashes nor stalls: it only waits for
the tool to read what it's printing. Alone, with the same timeout, it completes in 0.04 s. Rule 10 in
NOTES.md has a line within the limit read whole, and the tool wasn't held up by an unread log or Ctrl-Z.

**The program** killed four children in a row as stalled, and reported `big abandoned 3 0/1 stalled`.

It happens with the default timeout of a minute too. Beside 99 partitions that each resent a million
duplicates in a resumed run, with `--jobs 100`, `big` was killed as stalled twice. It got through only
once the others were ending. With 3 or 15 busy children and the default timeout, it completed.

### For the owner to decide
README.md or NOTES.md names each of these gaps. Each was tried, and could hurt a user.

1. **A flaky partition is still abandoned although every try delivers records.** The range is 0 to 999,
   with a checkpoint every 100. Children die at offsets 90, 20, 40, 60 and 80, and a sixth would finish.
   The report is `abandoned 3 89/1000`. By the ticket each of them made headway, and the partition
   would finish. This is the open question in NOTES.md.
2. **A pipeline without `pipefail` turns a dead exporter into a complete partition.** With README.md's
   pipeline for holes, less that line, an exporter that exits with 1 at once gives `complete 0 0/0` with
   1,000 offsets empty, and exit code 0. Mending the command and running it again changes nothing. With
   the first pipeline, an exporter that dies within its end record leaves that record in the output cut
   short, also as `complete`. A plan's command is run by `sh -c`, so an inline pipeline has no `pipefail`.
3. **A command that delivers nothing can be restarted about once for each offset.** One that only
   prints a higher checkpoint each time, and exits with 1, had 1,002 restarts for 0/1000 records, though
   each checkpoint was ignored. The ticket counts those as headway. At the default delay, a range of a
   million offsets would take over 11 days.
4. **An edited payload goes unnoticed.** After `v4` was changed to `v9` in records.tsv, the next run
   reported `complete` and kept the edit. README.md said that changed lines are refused, and is corrected.
5. **Lines that a user appends to a finished records.tsv are deleted** by the next run, with only a
   warning in the log and no copy.
6. **A child that printed everything and exited with 0 is failed as stalled** if an outside process
   holds its standard output open. Its end record isn't written.

### What else was tried
- Twelve flaky partitions with holes, with the tool killed or signaled at 28 random moments and resumed.
  The output was exact.
- records.tsv moved, removed, emptied, replaced and appended to during a run, its folder moved or
  removed, and a limit on file size. Each stopped the run with an error and no report. Also a signal
  during the check of a folder, `nohup`, and closed or full standard streams.
- Children that ignore SIGTERM, stop themselves, close their output, flood either stream or leave
  daemons behind, and a pipeline that was running when the tool got SIGKILL.
- Odd names, payloads, paths, links and plans, the largest offsets and very large option values.
- 30 million records, 2 million duplicates and 80,000 partitions. The time grew in step with the
  number of partitions.

## 2027-01-07, second review, at 43bf2dc
This one looked where the first didn't: at how children are ended, at README.md's advice, and at how
the tool is started. It found three bugs, and two of them lose records without warning.

### Bug 1: the tool kills a filter that's still printing, and can then count the lost records as empty
**Input.** The filter is README.md's for holes, under `timeout`, and is fed by bash's `> >(…)` in place
of `|`. So the shell exits with 0 a moment before the filter ends. No offset is empty, and no stage fails.

```sh
cat > replay.sh <<'END'
set -o pipefail
seq "$BACKFILL_FROM" "$BACKFILL_END" | gzip > >(zcat | timeout 600 awk \
  -v name="$BACKFILL_PARTITION" -v due="$BACKFILL_FROM" -v end="$BACKFILL_END" '
    $1 > due { printf "empty %s %.0f %.0f\n", name, due, $1 - 1 }
    NR % 1000 == 0 { print "checkpoint", name, $1 }
    { print "record", name, $0 }
    $1 >= due { due = $1 + 1 }
    END { if (due <= end) printf "empty %s %.0f %.0f\n", name, due, end }')
END
python3 - > plan.json <<'END'
import json
entry = {"start": 0, "end": 99_999, "command": "bash replay.sh"}
print(json.dumps({"partitions": [{"name": f"p{n}", **entry} for n in range(40)]}))
END
tmp/main plan.json --out replayed 2> log
```

**The right answer** is `complete 0 100000/100000` for each partition. Piped into `cat`, the command
prints all 100,000 records and no `empty` line, and README.md says that a child's exit counts only once
its standard output is closed. NOTES.md does say that what a child leaves running is killed, so an owner
might settle for `abandoned`. But a partition that was cut short that way mustn't be reported as finished.

**The program** reported 30 to 33 of the 40 partitions, in each of four runs on 4 cores, as `complete`
or `retried` with real records missing and counted as EMPTY. Most of the others were abandoned. The
log doesn't warn of the empty offsets, and running it again with `|` leaves those partitions as they are.

The loss depends on timing, and was seen only with the filter under `timeout` and a stage before it.
Without `timeout`, a healthy command just fails at random, with `exited without emitting its end offset`.
That includes a script that begins with the common `exec > >(tee -a replay.log)`: 4 of 40 partitions were
restarted. With `exec > >(awk …)` and 40,000 records each, 121 of 200 were abandoned.

### Bug 2: README.md's advice for mawk garbles a record that has a NUL, and loses the next one
**Input.** README.md's pipeline for holes, with the `-W interactive` that it says mawk needs for a slow
exporter. The range is 0 to 3, awk is Debian's mawk 1.3.4 20200120, and export.sh is:

```sh
printf '0 a\n1 b\0c\n2 d\n3 e\n'
```

**The right answer** is `complete 0 4/4` with each payload as it is. That's what it gives without the flag.

**The program** reported `complete 0 3/3` with 1 offset empty, and exited with 0. Record 1 has the payload
`b2 d`, and record 2 is gone. README.md's first pipeline writes the same wrong payload, and is then
abandoned. The lines are already wrong as they leave mawk, so this is a bug in the recipe, which has no
warning about it.

### Bug 3: when the output fails, children are killed with no SIGTERM
**Input.** The limit on file size stands in for a full disk.

```sh
cat > plan.json <<'END'
{"partitions": [
  {"name": "tidy", "start": 0, "end": 0, "command": "trap 'touch cleaned; exit 1' TERM; sleep 9 & wait"},
  {"name": "big", "start": 0, "end": 99999, "command": "sleep 1; seq 0 99999 | sed 's/^/record big /'"}
]}
END
(ulimit -f 100; tmp/main plan.json --out full); ls cleaned
```

**The right answer** is exit code 3, with `cleaned` made. NOTES.md says that stopping a child sends
SIGTERM, and SIGKILL 2 s later, and so it does at a stall or a signal.

**The program** exited with 3, and the trap never ran. So an exporter can't release a lease or remove
its temporary files, just when the disk is full. No record is lost.

### For the owner to decide
1. **A mistyped range can't be corrected.** A partition is given the end 10 where its last offset
   is 9, and is abandoned. Once the plan is corrected, the folder is refused, as NOTES.md says, though
   every saved record is within the new range. The user has to replay it in a new folder, or put the
   wrong range back and have the command declare the extra offset empty.
2. **A `LOG_LEVEL` that's meant for the exporter can stop the tool.** With `WARNING` or `trace`, it exits
   with 2 and a clear message. Children inherit the variable, and README.md doesn't list its values.
3. **An edit that keeps the size goes unnoticed during a run too.** After `sort -r -o` on records.tsv while
   the children were quiet, the run reported `complete`. The first review's gap 4 is the same between runs.

### What else was tried
Most of this used the build from `stet release`, which passed. None of it showed a bug.
- Eight runs started at once on a new folder, 15 times. A folder removed and taken by a second run, or
  its link switched, while the first run was idle. Paths with `..`, and a plan read from a pipe.
- On a terminal: Ctrl-C, Ctrl-\ and children that ask for input. Also a non-blocking log and report,
  an ignored SIGCHLD, an empty environment, and the program's file replaced during a run.
- What a child inherits, the tool as its own replay command, a child that exits with 1 MB in its pipe
  while the tool is suspended, and a signal while 200 children have descendants that ignore it.
- Resuming with a byte-order mark in a name, and with CR, NUL and invalid UTF-8 in payloads.
- 3,000 children at once, and 40 million separate holes, which took 28 s and 1.2 GB, and 2 s to resume.
