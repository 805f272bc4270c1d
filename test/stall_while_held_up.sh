#!/bin/sh
# Holds the tool up for longer than the stall timeout, while its children wait on full pipes.
. "$(dirname "$0")/helpers.sh"

cat > replay.sh <<'END'
name=$BACKFILL_PARTITION
echo "record $name 0"
touch "began-$name"
until [ -e go ]; do sleep 0.1; done
case $name in
  wide) printf 'record wide 1 %0500000d\n' 0 ;;
  noisy) seq 50000 >&2; echo "record noisy 1" ;;
esac
END

for name in wide noisy; do partition $name 0 1 'sh replay.sh'; done | write_plan

cat > expected <<'END'
PARTITION  STATUS    RESTARTS  RECORDS  REASON
wide       complete         0      2/2
noisy      complete         0      2/2
END

# It's suspended, as by Ctrl-Z.
start_backfill --out suspended --stall-timeout 4s
for name in wide noisy; do wait_until test -e began-$name; done
sleep 0.3
kill -STOP $tool
touch go
sleep 5
kill -CONT $tool
wait $tool
expect_report < expected

# Nobody reads its log for a while, as with `2>&1 | less`.
"$PROGRAM" plan.json --out unread --stall-timeout 4s 2>&1 > report | { sleep 5; cat > log; }
expect_report < expected
