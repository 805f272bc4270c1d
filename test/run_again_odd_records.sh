#!/bin/sh
# Writes odd payloads byte for byte, and then runs again with a changed range and with changed records.
. "$(dirname "$0")/helpers.sh"

cat > odd.sh <<'END'
printf 'record odd 4 before\nrecord odd 5\nrecord odd 6 a\tb \r\nrecord odd 5 again\n'
printf 'record odd 007  record odd 8 \0\377\nrecord odd 8 after\n'
END
partition odd 5 7 'sh odd.sh' | write_plan
backfill --out out --max-restarts 0
expect_report <<'END'
PARTITION  STATUS    RESTARTS  RECORDS  REASON
odd        complete         0      3/3
END
grep -q '"dropped a duplicate","partition":"odd","offset":5' log
printf 'odd\t5\t\nodd\t6\ta\tb \r\nodd\t7\t record odd 8 \0\377\n' | expect_records out

partition odd 5 8 'sh odd.sh' | write_plan
expect_exit 2 backfill --out out
expect_report < /dev/null
grep -q 'an earlier run replayed odd there as offsets 5 to 7' log

partition odd 5 7 'sh odd.sh' | write_plan
tac out/records.tsv > reversed
cat reversed > out/records.tsv
expect_exit 2 backfill --out out
expect_report < /dev/null
grep -q 'records.tsv has changed' log
