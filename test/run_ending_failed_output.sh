#!/bin/bash
# Ends a run while its children have cleaning up to do.
. "$(dirname "$0")/helpers.sh"

cat > tidy.sh <<'END'
trap 'sleep 0.3; touch cleaned; exit 1' TERM
touch ready
sleep 30 &
wait
END
cat > spoils.sh <<'END'
until [ -e ready ]; do sleep 0.05; done
rm out/records.tsv
echo record spoils 0 a
echo record spoils 1 b
echo checkpoint spoils 2
sleep 30
END
{ partition tidy 0 0 'exec sh tidy.sh'; partition spoils 0 9 'exec sh spoils.sh'; } | write_plan

expect_exit 3 backfill --out out
test ! -s report
grep -q 'the output is incomplete' log
test -e cleaned
