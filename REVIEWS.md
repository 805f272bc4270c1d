# Reviews

## 2027-01-07, at d061c30
One bug was found. In no run was a record written twice, or lost without warning, outside the gaps
that are listed for the owner below.

### Bug: a healthy child with a long record is killed as stalled when the other children are busy
**Input.** One partition prints a 15 MB record at once, which is within the default line limit, while
63 others print short records. The run takes about 40 s on 4 cores, and writes 4 GB.

```sh
python3 - <<'END'
import json
open("bigrec", "w").write("record big 0 " + "x" * 15_000_000 + "\n")
busy = 'seq $BACKFILL_FROM $BACKFILL_END | sed "s/^/record $BACKFILL_PARTITION /"'
plan = [{"name": "big", "start": 0, "end": 0, "command": "cat bigrec"}]
plan += [{"name": f"p{n}", "start": 0, "end": 4_999_999, "command": busy} for n in range(63)]
json.dump({"partitions": plan}, open("plan.json", "w"))
END
tmp/main plan.json --out replayed --jobs 64 --stall-timeout 5s 2> log
```

**The right answer** is `big complete 0 1/1`. Its child neither crashes nor stalls: it only waits for
the tool to read what it's printing. Alone, with the same timeout, it completes in 0.04 s. Rule 10 in
NOTES.md has a line within the limit read whole, and the tool wasn't held up by an unread log or Ctrl-Z.

**The program** killed four children in a row as stalled, and reported `big abandoned 3 0/1 stalled`.

It happens with the default timeout of a minute too. Beside 99 partitions that each resent a million
duplicates in a resumed run, with `--jobs 100`, `big` was killed as stalled twice. It got through only
once the others were ending. With 3 or 15 busy children and the default timeout, it completed.

### For the owner to decide
README.md or NOTES.md names each of these gaps. Each was tried, and could hurt a user.

1. **A flaky partition is still abandoned although every try delivers records.** The range is 0 to 999,
   with a checkpoint every 100. Children die at offsets 90, 20, 40, 60 and 80, and a sixth would finish.
   The report is `abandoned 3 89/1000`. By the ticket each of them made headway, and the partition
   would finish. This is the open question in NOTES.md.
2. **A pipeline without `pipefail` turns a dead exporter into a complete partition.** With README.md's
   pipeline for holes, less that line, an exporter that exits with 1 at once gives `complete 0 0/0` with
   1,000 offsets empty, and exit code 0. Mending the command and running it again changes nothing. With
   the first pipeline, an exporter that dies within its end record leaves that record in the output cut
   short, also as `complete`. A plan's command is run by `sh -c`, so an inline pipeline has no `pipefail`.
3. **A command that delivers nothing can be restarted about once for each offset.** One that only
   prints a higher checkpoint each time, and exits with 1, had 1,002 restarts for 0/1000 records, though
   each checkpoint was ignored. The ticket counts those as headway. At the default delay, a range of a
   million offsets would take over 11 days.
4. **An edited payload goes unnoticed.** After `v4` was changed to `v9` in records.tsv, the next run
   reported `complete` and kept the edit. README.md said that changed lines are refused, and is corrected.
5. **Lines that a user appends to a finished records.tsv are deleted** by the next run, with only a
   warning in the log and no copy.
6. **A child that printed everything and exited with 0 is failed as stalled** if an outside process
   holds its standard output open. Its end record isn't written.

### What else was tried
- Twelve flaky partitions with holes, with the tool killed or signaled at 28 random moments and resumed.
  The output was exact.
- records.tsv moved, removed, emptied, replaced and appended to during a run, its folder moved or
  removed, and a limit on file size. Each stopped the run with an error and no report. Also a signal
  during the check of a folder, `nohup`, and closed or full standard streams.
- Children that ignore SIGTERM, stop themselves, close their output, flood either stream or leave
  daemons behind, and a pipeline that was running when the tool got SIGKILL.
- Odd names, payloads, paths, links and plans, the largest offsets and very large option values.
- 30 million records, 2 million duplicates and 80,000 partitions. The time grew in step with the
  number of partitions.
