#!/bin/sh
# Runs real children whose lines are at the default limit, just past it, or never end.
set -eu

cat > big.sh <<'END'
printf 'record %s 0 ' "$BACKFILL_PARTITION"
head -c "$1" /dev/zero | tr '\0' x
echo
END

cat > plan.json <<'END'
{"partitions": [
  {"name": "fits", "start": 0, "end": 0, "command": "sh big.sh 16777202"},
  {"name": "over", "start": 0, "end": 0, "command": "sh big.sh 16777203"},
  {"name": "binary", "start": 0, "end": 0, "command": "head -c 3000000000 /dev/zero; sleep 30"},
  {"name": "stopping", "start": 0, "end": 0,
    "command": "trap '' TERM; echo junk; head -c 500000000 /dev/zero"},
  {"name": "healthy", "start": 0, "end": 0, "command": "sleep 1; echo record healthy 0 x"}
]}
END

code=0
"$PROGRAM" plan.json --out out --max-restarts 0 > report 2> log || code=$?
test "$code" = 1

diff - report <<'END'
PARTITION  STATUS     RESTARTS  RECORDS  REASON
fits       complete          0      1/1
over       abandoned         0      0/1  printed a line longer than 16777216 bytes
binary     abandoned         0      0/1  printed a line longer than 16777216 bytes
stopping   abandoned         0      0/1  printed a line that isn't a record or a checkpoint
healthy    complete          0      1/1
END

{ BACKFILL_PARTITION=fits sh big.sh 16777202; echo record healthy 0 x; } |
  cut -d ' ' -f 2- | tr ' ' '\t' > expected
sort out/records.tsv | cmp expected -

# A record that a higher limit let in is kept by a run with a lower one.
cat > replay.sh <<'END'
if [ "$BACKFILL_FROM" = 0 ]; then sh big.sh 17000000; echo checkpoint a 1; exit 3; fi
echo record a 1 x
END
echo '{"partitions": [{"name": "a", "start": 0, "end": 1, "command": "sh replay.sh"}]}' > plan.json

code=0
"$PROGRAM" plan.json --out kept --max-restarts 0 --max-line-bytes 20000000 > report 2> log || code=$?
test "$code" = 1
grep -qx 'a  *abandoned  *0  *1/2  exited with code 3' report

"$PROGRAM" plan.json --out kept --max-restarts 0 --max-line-bytes 20 > report 2> log
grep -qx 'a  *complete  *0  *2/2' report
{ BACKFILL_PARTITION=a sh big.sh 17000000; echo record a 1 x; } |
  cut -d ' ' -f 2- | tr ' ' '\t' | cmp kept/records.tsv -
