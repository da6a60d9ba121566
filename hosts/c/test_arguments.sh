#!/bin/sh
# The records program checks its words. The argument is its path, and it's driven in the current
# folder.
set -eu

. "$(dirname "$0")/helpers.sh"

# Runs a command that has to exit with this status and just this message, and report nothing.
exits_with() {
  wanted=$1
  message=$2
  shift 2
  status=0
  "$records" "$@" > report 2> error || status=$?
  test "$status" = "$wanted"
  test "$(cat error)" = "$message"
  test ! -s report
}

usage="usage: records start PLAN SEED
       records lots PLAN REGISTER [carry]
       records result PLAN WELD ATTEMPT passed|rejected
       records finding PLAN WELD ATTEMPT
       records lookback PLAN WELD
       records replace PLAN WELD
       records report PLAN"

for words in "" "start plan" "report plan x" "replace plan" "finding plan W4" "lookback plan W4 carry" \
    "result plan W4 0" "lots plan" "lots plan register carry x" "begin plan 7"; do
  exits_with 2 "$usage" $words
done

exits_with 1 "records: bad number: 18446744073709551616" start plan 18446744073709551616
test ! -e plan

# The verdict is read before the attempt.
"$records" start plan 7
cp plan before
exits_with 1 "records: bad verdict: maybe" result plan W4 x maybe
cmp plan before

# A report takes no lock.
rm plan.lock
"$records" report plan > report
test ! -e plan.lock
