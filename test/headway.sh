#!/bin/sh
# Replays a million records through children that are killed after every 1,050, beside a command that
# always dies at the same record.
set -eu

cat > plan.json <<'END'
{"partitions": [
  {"name": "flaky", "start": 0, "end": 999999, "command": "exec sh replay.sh $((BACKFILL_FROM + 1049))"},
  {"name": "stuck", "start": 0, "end": 999999, "command": "exec sh replay.sh 2500"}
]}
END
cat > replay.sh <<'END'
echo "$BACKFILL_PARTITION" >> children
last=$(($1 < BACKFILL_END ? $1 : BACKFILL_END))
seq "$BACKFILL_FROM" "$last" | awk -v name="$BACKFILL_PARTITION" '
  $1 % 1000 == 0 { print "checkpoint", name, $1 }
  { print "record", name, $1, "amount=" $1 }'
[ "$last" = "$BACKFILL_END" ] || kill -9 $$
END

code=0
timeout 100 "$PROGRAM" plan.json --out out --restart-delay 0s > report 2> log || code=$?
test "$code" = 1
diff - report <<'END'
PARTITION  STATUS     RESTARTS          RECORDS  REASON
flaky      retried         999  1000000/1000000
stuck      abandoned         3     2500/1000000  killed by signal 9
END

# The restarts that are reported and logged are those that were made.
test "$(grep -c flaky children)" = 1000
test "$(grep -c stuck children)" = 4
grep -q '"restarting","partition":"flaky","from":999000,"restarts":999}' log

awk -F '\t' '
  $2 != seen[$1]++ || $3 != "amount=" $2 { print "bad line " NR ": " $0; exit 1 }
  END { if (NR != 1002500) { print NR " lines"; exit 1 } }' out/records.tsv
