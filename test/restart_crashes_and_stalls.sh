#!/bin/sh
# Runs real children that crash, stall and leave processes behind.
. "$(dirname "$0")/helpers.sh"

cat > replay.sh <<'END'
name=$BACKFILL_PARTITION

# Every process of a child holds its slot's lock, so a third child at once finds both taken.
exec 8> slot1
flock -n 8 || { exec 8> slot2; flock -n 8; } || touch too_many
if mkdir "tried-$name" 2> /dev/null; then is_first=true; else is_first=false; fi
echo "$name $BACKFILL_FROM" >> starts

for offset in $(seq "$BACKFILL_FROM" "$BACKFILL_END"); do
  case "$name $is_first $offset" in
    "crashes true 17") printf 'record %s 17 to' "$name"; kill -9 $$ ;;
    "stalls true 17") trap '' TERM; setsid sleep 100 & sleep 100 ;;
    "broken "*" 17") echo "no such segment" >&2; exit 4 ;;
    "litters true 17") setsid sleep 100 > /dev/null & ;;
  esac
  if [ $((offset % 5)) = 0 ]; then echo "checkpoint $name $offset"; fi
  echo "record $name $offset total of $offset"
done
sleep 0.2
END

for name in stalls litters crashes broken fine; do
  partition $name 10 29 'exec sh replay.sh'
done | write_plan

expect_exit 1 backfill --out out --jobs 2 --max-restarts 2 --restart-delay 0s --stall-timeout 5s
expect_report <<'END'
PARTITION  STATUS     RESTARTS  RECORDS  REASON
stalls     retried           1    20/20
litters    complete          0    20/20
crashes    retried           1    20/20
broken     abandoned         2     6/20  exited with code 4
fine       complete          0    20/20
END

written() { seq 10 "$2" | awk -v name="$1" '{ print name "\t" $1 "\ttotal of " $1 }'; }
{ written broken 15; for name in crashes fine litters stalls; do written $name 29; done; } |
  expect_records out

test "$(grep -c ' 15$' starts)" = 4
test "$(grep -c 'dropped a duplicate' log)" = 4
test "$(grep -c 'vouched for.*"offset":16' log)" = 5
grep -q '"partition":"broken","text":"no such segment"' log
test ! -e too_many
flock -n slot1 true
flock -n slot2 true
