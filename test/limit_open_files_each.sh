#!/bin/bash
# Runs one plan under each limit on open files, from too few for one child to enough for all five.
# A run has to be refused before it starts a child, or else report just what it would with no limit.
. "$(dirname "$0")/helpers.sh"

# Each child lasts through a save of the checkpoints, and those that fail do so once.
cat > replay.sh <<'END'
name=$BACKFILL_PARTITION
echo "record $name 0"
sleep 1.2
if mkdir "tried-$name" 2> /dev/null; then
  case $name in
    crashes) exit 1 ;;
    misbehaves) echo junk; sleep 30 ;;
    litters) setsid sleep 30 > /dev/null & ;;
  esac
fi
END

for name in crashes misbehaves litters fine last; do
  partition $name 0 0 'touch began; exec sh ../replay.sh'
done | write_plan

cat > expected <<'END'
PARTITION   STATUS    RESTARTS  RECORDS  REASON
crashes     retried          1      1/1
misbehaves  retried          1      1/1
litters     complete         0      1/1
fine        complete         0      1/1
last        complete         0      1/1
END

# Takes how many descriptors are free, and how many the tool inherits besides its three streams.
backfill_with_files() {
  free=$1 inherited=$2
  (
    for path in /proc/$BASHPID/fd/*; do
      fd=${path##*/}
      if [ "$fd" -gt 2 ]; then exec {fd}>&-; fi
    done
    for fd in $(seq 3 $((2 + inherited))); do eval "exec $fd< /dev/null"; done
    ulimit -n $((3 + inherited + free))
    exec "$PROGRAM" ../plan.json --out out --jobs 9 --restart-delay 0s
  ) 2>&1 > report | cat > log
  return "${PIPESTATUS[0]}"
}

check() {
  mkdir "$1-$2"
  cd "$1-$2"
  code=0
  backfill_with_files "$1" "$2" || code=$?
  if [ "$code" = 2 ]; then
    test "$free" -lt 20
    test ! -e began
    test ! -s report
    grep -q 'open files\|files are open' log
  else
    test "$code" = 0
    expect_report < ../expected
    test "$(grep -c 'open files' log)" -le $((free < 40 ? 1 : 0))
  fi
}

declare -A runs
for free in $(seq 8 41); do
  for inherited in 0 25; do
    check "$free" "$inherited" &
    runs[$!]="$free free and $inherited inherited"
  done
done

status=0
for pid in "${!runs[@]}"; do
  wait "$pid" || { echo "failed with ${runs[$pid]}"; status=1; }
done
test $status = 0

# A limit with no room for a child is refused for that reason, unless every partition is finished.
grep -q 'no room for even one child' 14-0/log
cd 41-0
backfill_with_files 14 0
test ! -s log
