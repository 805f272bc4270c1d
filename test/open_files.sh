#!/bin/bash
# Asks for more children at once than the limit on open files has room for.
set -eu

write_plan() {
  seq "$1" | awk '
    BEGIN { printf "{\"partitions\":[" }
    NR > 1 { printf "," }
    { printf "{\"name\":\"p%d\",\"start\":0,\"end\":0,\"command\":\"exec sh replay.sh\"}", $1 }
    END { print "]}" }' > plan.json
}

count_complete() { grep -c ' complete  *0  *1/1$' "$1"; }

# Prints the number of jobs that the log's one warning about the limit says were used.
jobs_used() { sed -n 's/.*"warn".*open files.*"asked":'"$2"',"used":\([0-9]*\)}$/\1/p' "$1"; }

# No child ends until `together` of them are running, so they'd all stall if fewer could.
cat > replay.sh <<'END'
touch "began/$BACKFILL_PARTITION"
while sleep 1 && [ ! -e go ]; do
  set -- began/*
  if [ $# -ge "$together" ]; then touch go; fi
done
echo "record $BACKFILL_PARTITION 0"
END

# Takes the soft limit, the hard limit, and how many children have to run at once.
replay() {
  rm -rf out began go
  mkdir began
  (ulimit -Sn "$1"; ulimit -Hn "$2"; together=$3 exec "$PROGRAM" plan.json --out out --jobs 400) \
    > report 2> log
}

write_plan 600
replay 1024 1024 150
test "$(count_complete report)" = 600
test "$(grep -c '"warn"' log)" = 1
test "$(jobs_used log 400)" -ge 150

# A low soft limit doesn't matter.
write_plan 40
replay 64 1024 40
test "$(count_complete report)" = 40
test "$(grep -c '"warn"' log)" = 0

# Nor does a limit that has room for all of the plan.
write_plan 190
replay 1024 1024 190
test "$(count_complete report)" = 190
test "$(grep -c '"warn"' log)" = 0
