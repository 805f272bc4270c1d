#!/bin/sh
# Replays a million records through children that are killed after every 1,050, beside a command that
# always dies at the same record.
. "$(dirname "$0")/helpers.sh"

{
  partition flaky 0 999999 'exec sh replay.sh $((BACKFILL_FROM + 1049))'
  partition stuck 0 999999 'exec sh replay.sh 2500'
} | write_plan
cat > replay.sh <<'END'
echo "$BACKFILL_PARTITION" >> children
last=$(($1 < BACKFILL_END ? $1 : BACKFILL_END))
seq "$BACKFILL_FROM" "$last" | awk -v name="$BACKFILL_PARTITION" '
  $1 % 1000 == 0 { print "checkpoint", name, $1 }
  { print "record", name, $1, "amount=" $1 }'
[ "$last" = "$BACKFILL_END" ] || kill -9 $$
END

expect_exit 1 backfill --out out --restart-delay 0s
expect_report <<'END'
PARTITION  STATUS     RESTARTS          RECORDS  REASON
flaky      retried         999  1000000/1000000
stuck      abandoned         3     2500/1000000  killed by signal 9
END

# The restarts that are reported and logged are those that were made.
test "$(grep -c flaky children)" = 1000
test "$(grep -c stuck children)" = 4
grep -q '"restarting","partition":"flaky","from":999000,"restarts":999}' log

expect_amounts out 1002500 0 1
