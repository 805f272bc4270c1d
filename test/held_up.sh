#!/bin/sh
# Holds the tool up for longer than the stall timeout, while its children wait on full pipes.
set -eu

cat > replay.sh <<'END'
name=$BACKFILL_PARTITION
echo "record $name 0"
touch "began-$name"
until [ -e go ]; do sleep 0.1; done
case $name in
  wide) printf 'record wide 1 %0500000d\n' 0 ;;
  noisy) seq 50000 >&2; echo "record noisy 1" ;;
esac
END

entry() { printf '{"name":"%s","start":0,"end":1,"command":"sh replay.sh"}' "$1"; }
echo "{\"partitions\":[$(entry wide),$(entry noisy)]}" > plan.json

cat > expected <<'END'
PARTITION  STATUS    RESTARTS  RECORDS  REASON
wide       complete         0      2/2
noisy      complete         0      2/2
END

# It's suspended, as by Ctrl-Z.
"$PROGRAM" plan.json --out suspended --stall-timeout 4s > report 2> log &
pid=$!
for _ in $(seq 300); do
  if [ -e began-wide ] && [ -e began-noisy ]; then break; fi
  sleep 0.1
done
sleep 0.3
kill -STOP $pid
touch go
sleep 5
kill -CONT $pid
wait $pid
diff expected report

# Nobody reads its log for a while, as with `2>&1 | less`.
"$PROGRAM" plan.json --out unread --stall-timeout 4s 2>&1 > report | { sleep 5; cat > log; }
diff expected report
