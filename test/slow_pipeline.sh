#!/bin/sh
# Follows README.md's advice for a slow exporter, with a payload that has a NUL.
set -eu

readme=$(dirname "$0")/../README.md
sed -n '/^### Holes/,$p' "$readme" |
  awk '/^```$/ { exit } is_inside { print } /^```bash$/ { is_inside = 1 }' > replay.sh
if grep -q 'mawk also needs `-W interactive`' "$readme"; then
  sed -i 's/awk -v/mawk -W interactive -v/' replay.sh
fi

cat > export.sh <<'END'
printf '0 a\n1 b\0c\n2 d\n3 e\n'
END
echo '{"partitions":[{"name":"a","start":0,"end":3,"command":"bash replay.sh"}]}' > plan.json
"$PROGRAM" plan.json --out out > report 2> log
diff - report <<'END'
PARTITION  STATUS    RESTARTS  RECORDS  REASON
a          complete         0      4/4
END
printf 'a\t0\ta\na\t1\tb\0c\na\t2\td\na\t3\te\n' | cmp - out/records.tsv
