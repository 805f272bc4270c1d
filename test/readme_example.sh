#!/bin/sh
# Runs README.md's example as it's shown there.
. "$(dirname "$0")/helpers.sh"

extract_readme
mkdir out
ln -s "$PROGRAM" out/backfill
sh -e readme/an-example.sh > report 2> log
expect_report < readme/an-example.text
{ seq -f 'orders-0 %g' 100 199; seq -f 'orders-1 %g' 0 9; } |
  awk '{ print $1 "\t" $2 "\tamount=" $2 }' | expect_records replayed
