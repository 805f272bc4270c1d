#!/bin/bash
# Ends a run while its children have cleaning up to do.
set -eu

cat > tidy.sh <<'END'
trap 'sleep 0.3; touch cleaned; exit 1' TERM
touch ready
sleep 30 &
wait
END
cat > spoils.sh <<'END'
until [ -e ready ]; do sleep 0.05; done
rm out/records.tsv
echo record spoils 0 a
echo record spoils 1 b
echo checkpoint spoils 2
sleep 30
END
cat > plan.json <<'END'
{"partitions": [
  {"name": "tidy", "start": 0, "end": 0, "command": "exec sh tidy.sh"},
  {"name": "spoils", "start": 0, "end": 9, "command": "exec sh spoils.sh"}
]}
END

code=0
"$PROGRAM" plan.json --out out > report 2> log || code=$?
test "$code" = 3
test ! -s report
grep -q 'the output is incomplete' log
test -e cleaned
