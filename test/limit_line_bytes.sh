#!/bin/sh
# Runs real children whose lines are at the default limit, just past it, or never end.
. "$(dirname "$0")/helpers.sh"

cat > big.sh <<'END'
printf 'record %s 0 ' "$BACKFILL_PARTITION"
head -c "$1" /dev/zero | tr '\0' x
echo
END

{
  partition fits 0 0 'sh big.sh 16777202'
  partition over 0 0 'sh big.sh 16777203'
  partition binary 0 0 'head -c 3000000000 /dev/zero; sleep 30'
  partition stopping 0 0 "trap '' TERM; echo junk; head -c 500000000 /dev/zero"
  partition healthy 0 0 'sleep 1; echo record healthy 0 x'
} | write_plan

expect_exit 1 backfill --out out --max-restarts 0
expect_report <<'END'
PARTITION  STATUS     RESTARTS  RECORDS  REASON
fits       complete          0      1/1
over       abandoned         0      0/1  printed a line longer than 16777216 bytes
binary     abandoned         0      0/1  printed a line longer than 16777216 bytes
stopping   abandoned         0      0/1  printed a line that isn't a record or a checkpoint
healthy    complete          0      1/1
END

{ BACKFILL_PARTITION=fits sh big.sh 16777202; echo record healthy 0 x; } |
  cut -d ' ' -f 2- | tr ' ' '\t' | expect_records out

# A record that a higher limit let in is kept by a run with a lower one.
cat > replay.sh <<'END'
if [ "$BACKFILL_FROM" = 0 ]; then sh big.sh 17000000; echo checkpoint a 1; exit 3; fi
echo record a 1 x
END
partition a 0 1 'sh replay.sh' | write_plan

expect_exit 1 backfill --out kept --max-restarts 0 --max-line-bytes 20000000
echo 'a abandoned 0 1/2 exited with code 3' | expect_rows

backfill --out kept --max-restarts 0 --max-line-bytes 20
echo 'a complete 0 2/2' | expect_rows
{ BACKFILL_PARTITION=a sh big.sh 17000000; echo record a 1 x; } |
  cut -d ' ' -f 2- | tr ' ' '\t' | expect_records kept
