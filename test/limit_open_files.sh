#!/bin/bash
# Asks for more children at once than the limit on open files has room for.
. "$(dirname "$0")/helpers.sh"

# Prints the number of jobs that the log's one warning about the limit says were used.
jobs_used() { sed -n 's/.*"warn".*open files.*"asked":'"$2"',"used":\([0-9]*\)}$/\1/p' "$1"; }

# No child ends until `together` of them are running, so they'd all stall if fewer could.
cat > replay.sh <<'END'
touch "began/$BACKFILL_PARTITION"
while sleep 1 && [ ! -e go ]; do
  set -- began/*
  if [ $# -ge "$together" ]; then touch go; fi
done
echo "record $BACKFILL_PARTITION 0"
END

# Takes the number of partitions, which all have to complete, the soft limit, the hard limit, and how
# many children have to run at once.
replay_within_limits() {
  for name in $(seq -f p%g "$1"); do partition "$name" 0 0 'exec sh replay.sh'; done | write_plan
  rm -rf out began go
  mkdir began
  (ulimit -Sn "$2"; ulimit -Hn "$3"; together=$4 backfill --out out --jobs 400)
  seq -f 'p%g complete 0 1/1' "$1" | expect_rows
}

replay_within_limits 600 1024 1024 150
test "$(grep -c '"warn"' log)" = 1
test "$(jobs_used log 400)" -ge 150

# A low soft limit doesn't matter.
replay_within_limits 40 64 1024 40
test "$(grep -c '"warn"' log)" = 0

# Nor does a limit that has room for all of the plan.
replay_within_limits 190 1024 1024 190
test "$(grep -c '"warn"' log)" = 0
