#!/bin/sh
# Replays two million records, each followed by an empty offset, through a run that's killed.
set -eu

echo '{"partitions":[{"name":"p","start":0,"end":3999999,"command":"sh replay.sh"}]}' > plan.json
cat > replay.sh <<'END'
seq "$BACKFILL_FROM" 2 "$BACKFILL_END" | awk '
  $1 % 1000 == 0 { print "checkpoint p", $1 }
  { print "record p", $1, "amount=" $1; print "empty p", $1 + 1, $1 + 1 }
  ENVIRON["PAUSE"] && $1 == 3000500 { fflush(); system("sleep 60") }'
END

PAUSE=yes "$PROGRAM" plan.json --out out > report 2> log &
pid=$!
for _ in $(seq 300); do
  if grep -qs '"checkpoint":3000000' out/checkpoints.json; then break; fi
  sleep 0.1
done
kill -9 $pid
wait $pid || true
grep -q '"checkpoint":3000000' out/checkpoints.json

# The first of these finishes the partition, and the second finds it finished.
for _ in 1 2; do
  timeout 30 "$PROGRAM" plan.json --out out > report 2> log
  diff - report <<'END'
PARTITION  STATUS    RESTARTS          RECORDS    EMPTY  REASON
p          complete         0  2000000/2000000  2000000
END
done

awk -F '\t' '
  $2 != 2 * (NR - 1) || $3 != "amount=" $2 { print "bad line " NR ": " $0; exit 1 }
  END { if (NR != 2000000) { print NR " lines"; exit 1 } }' out/records.tsv

# What's saved each second doesn't grow with the holes.
test "$(wc -c < out/checkpoints.json)" -lt 1000

sed -i 's/^p\t2000000\t/p\t2000001\t/' out/records.tsv
code=0
"$PROGRAM" plan.json --out out > report 2> log || code=$?
test "$code" = 2
grep -q 'records.tsv has changed' log
