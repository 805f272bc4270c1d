#!/bin/sh
# Runs real commands whose filters and other processes outlive them.
. "$(dirname "$0")/helpers.sh"

cat > records.sh <<'END'
for offset in $(seq "$BACKFILL_FROM" "$BACKFILL_END"); do
  echo "record $BACKFILL_PARTITION $offset v$offset"
done
END
cat > filter.sh <<'END'
due=$BACKFILL_FROM
while read -r offset payload; do
  [ "$offset" -gt "$due" ] && echo "empty $BACKFILL_PARTITION $due $((offset - 1))"
  echo "record $BACKFILL_PARTITION $offset $payload"
  due=$((offset + 1))
done
[ "$due" -gt "$BACKFILL_END" ] || echo "empty $BACKFILL_PARTITION $due $BACKFILL_END"
END

# What's printed after an exit with 0 is read until the output closes.
echo 'exec > >(sleep 0.5; cat); sh records.sh' > relayed.sh
echo '{ echo 0 v0; echo 1 v1; sleep 1; echo 3 v3; } | sh filter.sh & sleep 0.2' > paused.sh
{
  partition late 0 3 '(sleep 2.5; sh records.sh) &'
  partition relayed 0 3 'bash relayed.sh'
  partition paused 0 3 'sh paused.sh'
  partition litters 0 3 'sleep 300 > /dev/null & sh records.sh'
  partition short 0 3 '(sleep 0.5; echo record short 0 v0; echo record short 1 v1) &'
} | write_plan
expect_exit 1 backfill --out late --max-restarts 0
expect_report <<'END'
PARTITION  STATUS     RESTARTS  RECORDS  EMPTY  REASON
late       complete          0      4/4      0
relayed    complete          0      4/4      0
paused     complete          0      3/3      1
litters    complete          0      4/4      0
short      abandoned         0      1/4      0  exited without emitting its end offset
END
written() { for offset in $2; do printf '%s\t%s\tv%s\n' "$1" "$offset" "$offset"; done; }
{
  for name in late litters relayed; do written $name '0 1 2 3'; done
  written paused '0 1 3'
  written short 0
} | expect_records late

# The shell exits a moment before the filter, which is in a process group of its own. The filter is
# the awk of README.md's pipeline for holes.
extract_readme
pipeline=$(cat readme/holes.bash)
cat > substituted.sh <<END
set -o pipefail
seq "\$BACKFILL_FROM" "\$BACKFILL_END" | gzip > >(zcat | timeout 600 awk${pipeline#*awk})
END
for name in $(seq -f p%g 10 49); do partition "$name" 0 99999 'bash substituted.sh'; done | write_plan
backfill --out substituted --max-restarts 0
{
  echo 'PARTITION  STATUS    RESTARTS        RECORDS  REASON'
  seq -f 'p%g        complete         0  100000/100000' 10 49
} | expect_report

# A filter that's left waiting has stalled, and isn't believed when its exporter is stopped.
echo "{ echo 0 v0; echo 1 v1; sleep 300; } | { trap '' TERM; sh filter.sh; } &" > hangs.sh
{
  partition hangs 0 3 'sh hangs.sh'
  partition holds 0 3 'sleep 300 & sh records.sh'
} | write_plan
expect_exit 1 backfill --out stalled --max-restarts 0 --stall-timeout 5s
expect_report <<'END'
PARTITION  STATUS     RESTARTS  RECORDS  REASON
hangs      abandoned         0      1/4  stalled
holds      abandoned         0      3/4  stalled
END
