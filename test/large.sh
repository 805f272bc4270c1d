#!/bin/sh
# Replays millions of records through a run that's killed, and then thousands of partitions.
set -eu

write_plan() {
  seq "$1" | awk -v end="$2" '
    BEGIN { printf "{\"partitions\":[" }
    NR > 1 { printf "," }
    { printf "{\"name\":\"p%d\",\"start\":1,\"end\":%d,\"command\":\"sh replay.sh\"}", $1, end }
    END { print "]}" }' > plan.json
}

# Each partition's offsets have to count up from 1, with none missing or repeated.
check_records() {
  awk -F '\t' -v total="$2" '
    $2 != ++seen[$1] || $3 != "amount=" $2 { print "bad line " NR ": " $0; exit 1 }
    END { if (NR != total) { print NR " lines"; exit 1 } }' "$1/records.tsv"
}

cat > replay.sh <<'END'
seq "$BACKFILL_FROM" "$BACKFILL_END" | awk -v name="$BACKFILL_PARTITION" '
  $1 % 1000 == 0 { print "checkpoint", name, $1 }
  { print "record", name, $1, "amount=" $1 }
  ENVIRON["PAUSE"] && $1 == 200500 { fflush(); system("sleep 60") }'
END

write_plan 8 500000
PAUSE=yes "$PROGRAM" plan.json --out big > report 2> log &
pid=$!
for _ in $(seq 300); do
  if grep -qs '"checkpoint":200000' big/checkpoints.json; then break; fi
  sleep 0.1
done
kill -9 $pid
wait $pid || true
grep -q '"checkpoint":200000' big/checkpoints.json
printf 'p1\t2005' >> big/records.tsv  # as if it had died in a write

"$PROGRAM" plan.json --out big > report 2> log
test "$(grep -c ' complete ' report)" = 8
check_records big 4000000

write_plan 2000 10
"$PROGRAM" plan.json --out many --jobs 100 > report 2> log
test "$(grep -c ' complete ' report)" = 2000
check_records many 20000
