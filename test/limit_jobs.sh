#!/bin/sh
# Runs five partitions two at a time. A third child at once would fail, and a lone first one would stall.
. "$(dirname "$0")/helpers.sh"

cat > slot.sh <<'END'
if mkdir one 2> /dev/null; then slot=one; elif mkdir two 2> /dev/null; then slot=two; else exit 9; fi
if [ $slot = two ]; then touch together; fi
until [ -e together ]; do sleep 0.05; done
sleep 0.2
rmdir $slot
echo "record $BACKFILL_PARTITION 0 x"
END
for name in e d c b a; do partition $name 0 0 'sh slot.sh'; done | write_plan

backfill -o out -j 2 --max-restarts 0 --stall-timeout 5s
expect_report <<'END'
PARTITION  STATUS    RESTARTS  RECORDS  REASON
e          complete         0      1/1
d          complete         0      1/1
c          complete         0      1/1
b          complete         0      1/1
a          complete         0      1/1
END
