#!/bin/sh
# Ends a command in each of eight ways, and checks the reason that's reported.
. "$(dirname "$0")/helpers.sh"

cat > both.sh <<'END'
echo "record $BACKFILL_PARTITION 0 a"
echo "record $BACKFILL_PARTITION 1 b"
END
{
  partition closes 0 1 'sh both.sh; exec >&-; sleep 0.3'
  partition fails-later 0 1 'sh both.sh; exec >&-; sleep 0.3; exit 9'
  partition holds-errors 0 1 'sleep 30 > /dev/null & sh both.sh'
  partition holds-output 0 1 'sleep 30 & sh both.sh'
  partition fails-first 0 1 'sleep 30 & sh both.sh; exit 2'
  partition too-late 0 1 "trap 'sh both.sh; exit 0' TERM; sleep 30 & wait"
  partition signaled 0 1 'sh both.sh; kill -9 $$'
  partition missing 0 1 './no-such-exporter'
} | write_plan

expect_exit 1 backfill --out out --jobs 8 --max-restarts 0 --stall-timeout 3s
expect_report <<'END'
PARTITION     STATUS     RESTARTS  RECORDS  REASON
closes        complete          0      2/2
fails-later   abandoned         0      1/2  exited with code 9
holds-errors  complete          0      2/2
holds-output  abandoned         0      1/2  stalled
fails-first   abandoned         0      1/2  exited with code 2
too-late      abandoned         0      0/2  stalled
signaled      abandoned         0      1/2  killed by signal 9
missing       abandoned         0      0/2  exited with code 127
END
