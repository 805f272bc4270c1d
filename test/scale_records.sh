#!/bin/sh
# Replays millions of records through a run that's killed, and then thousands of partitions.
. "$(dirname "$0")/helpers.sh"

cat > replay.sh <<'END'
seq "$BACKFILL_FROM" "$BACKFILL_END" | awk -v name="$BACKFILL_PARTITION" '
  $1 % 1000 == 0 { print "checkpoint", name, $1 }
  { print "record", name, $1, "amount=" $1 }
  $1 == 200500 { fflush(); system("[ ! -e pause ] || sleep 60") }'
END

for name in $(seq -f p%g 8); do partition "$name" 1 500000 'sh replay.sh'; done | write_plan
touch pause
start_backfill --out big
wait_until grep -qs '"checkpoint":200000' big/checkpoints.json
kill -9 $tool
expect_exit 137 wait $tool
grep -q '"checkpoint":200000' big/checkpoints.json
printf 'p1\t2005' >> big/records.tsv  # as if it had died in a write

rm pause
backfill --out big
seq -f 'p%g complete 0 500000/500000' 8 | expect_rows
expect_amounts big 4000000 1 1

for name in $(seq -f p%g 2000); do partition "$name" 1 10 'sh replay.sh'; done | write_plan
backfill --out many --jobs 100
seq -f 'p%g complete 0 10/10' 2000 | expect_rows
expect_amounts many 20000 1 1
