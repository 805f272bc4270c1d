#!/bin/sh
# Runs real commands whose filters and other processes outlive them.
set -eu

cat > records.sh <<'END'
for offset in $(seq "$BACKFILL_FROM" "$BACKFILL_END"); do
  echo "record $BACKFILL_PARTITION $offset v$offset"
done
END
cat > filter.sh <<'END'
due=$BACKFILL_FROM
while read -r offset payload; do
  [ "$offset" -gt "$due" ] && echo "empty $BACKFILL_PARTITION $due $((offset - 1))"
  echo "record $BACKFILL_PARTITION $offset $payload"
  due=$((offset + 1))
done
[ "$due" -gt "$BACKFILL_END" ] || echo "empty $BACKFILL_PARTITION $due $BACKFILL_END"
END

# Takes a partition's name, its command and its end.
entry() { printf '{"name":"%s","start":0,"end":%s,"command":"%s"}\n' "$1" "${3:-3}" "$2"; }
write_plan() { echo "{\"partitions\":[$(paste -s -d ,)]}" > plan.json; }

# Takes the exit code that's expected, and then the folder and any more options.
replay() {
  expected=$1 code=0
  shift
  timeout 100 "$PROGRAM" plan.json --max-restarts 0 --out "$@" > report 2> log || code=$?
  diff - report
  test "$code" = "$expected"
}

# What's printed after an exit with 0 is read until the output closes.
echo 'exec > >(sleep 0.5; cat); sh records.sh' > relayed.sh
echo '{ echo 0 v0; echo 1 v1; sleep 1; echo 3 v3; } | sh filter.sh & sleep 0.2' > paused.sh
{
  entry late '(sleep 2.5; sh records.sh) &'
  entry relayed 'bash relayed.sh'
  entry paused 'sh paused.sh'
  entry litters 'sleep 300 > /dev/null & sh records.sh'
  entry short '(sleep 0.5; echo record short 0 v0; echo record short 1 v1) &'
} | write_plan
replay 1 late <<'END'
PARTITION  STATUS     RESTARTS  RECORDS  EMPTY  REASON
late       complete          0      4/4      0
relayed    complete          0      4/4      0
paused     complete          0      3/3      1
litters    complete          0      4/4      0
short      abandoned         0      1/4      0  exited without emitting its end offset
END
written() { for offset in $2; do printf '%s\t%s\tv%s\n' "$1" "$offset" "$offset"; done; }
{
  for name in late litters relayed; do written $name '0 1 2 3'; done
  written paused '0 1 3'
  written short 0
} | sort > expected
sort late/records.tsv | diff expected -

# The shell exits a moment before the filter, which is in a process group of its own.
cat > substituted.sh <<'END'
set -o pipefail
seq "$BACKFILL_FROM" "$BACKFILL_END" | gzip > >(zcat | timeout 600 awk \
  -v name="$BACKFILL_PARTITION" -v due="$BACKFILL_FROM" -v end="$BACKFILL_END" '
    $1 > due { printf "empty %s %.0f %.0f\n", name, due, $1 - 1 }
    NR % 1000 == 0 { print "checkpoint", name, $1 }
    { print "record", name, $0 }
    $1 >= due { due = $1 + 1 }
    END { if (due <= end) printf "empty %s %.0f %.0f\n", name, due, end }')
END
for name in $(seq -f p%g 10 49); do entry "$name" 'bash substituted.sh' 99999; done | write_plan
{
  echo 'PARTITION  STATUS    RESTARTS        RECORDS  REASON'
  seq -f 'p%g        complete         0  100000/100000' 10 49
} | replay 0 substituted

# A filter that's left waiting has stalled, and isn't believed when its exporter is stopped.
echo "{ echo 0 v0; echo 1 v1; sleep 300; } | { trap '' TERM; sh filter.sh; } &" > hangs.sh
{
  entry hangs 'sh hangs.sh'
  entry holds 'sleep 300 & sh records.sh'
} | write_plan
replay 1 stalled --stall-timeout 5s <<'END'
PARTITION  STATUS     RESTARTS  RECORDS  REASON
hangs      abandoned         0      1/4  stalled
holds      abandoned         0      3/4  stalled
END
