#!/bin/sh
# Replays two million records, each followed by an empty offset, through a run that's killed.
. "$(dirname "$0")/helpers.sh"
time_limit=30

partition p 0 3999999 'sh replay.sh' | write_plan
cat > replay.sh <<'END'
seq "$BACKFILL_FROM" 2 "$BACKFILL_END" | awk '
  $1 % 1000 == 0 { print "checkpoint p", $1 }
  { print "record p", $1, "amount=" $1; print "empty p", $1 + 1, $1 + 1 }
  $1 == 3000500 { fflush(); system("[ ! -e pause ] || sleep 60") }'
END

touch pause
start_backfill --out out
wait_until grep -qs '"checkpoint":3000000' out/checkpoints.json
kill -9 $tool
expect_exit 137 wait $tool
grep -q '"checkpoint":3000000' out/checkpoints.json
rm pause

# The first of these finishes the partition, and the second finds it finished.
for _ in 1 2; do
  backfill --out out
  expect_report <<'END'
PARTITION  STATUS    RESTARTS          RECORDS    EMPTY  REASON
p          complete         0  2000000/2000000  2000000
END
done

expect_amounts out 2000000 0 2

# What's saved each second doesn't grow with the holes.
test "$(wc -c < out/checkpoints.json)" -lt 1000

sed -i 's/^p\t2000000\t/p\t2000001\t/' out/records.tsv
expect_exit 2 backfill --out out
grep -q 'records.tsv has changed' log
