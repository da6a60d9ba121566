#!/bin/sh
# The records program goes on from the plans that earlier builds saved, which upgrade.tests lists.
# The argument is its path, and it's driven in the current folder.
set -eu

. "$(dirname "$0")/helpers.sh"
golden=$(dirname "$0")/../../golden

# Two of them are compared with plans that this build makes by the same commands. test_records.sh
# and test_findings.sh check what those report.
"$records" start sampled 7
"$records" lots sampled "$register" > report

# The first build's plan takes its register again, and goes on as that build did.
cp sampled plan
"$records" result plan W15 0 passed > report
"$records" result plan W6 0 rejected > expected
cp "$golden/records.plan" plan
"$records" lots plan "$register" | diff expected -
test "$("$records" result plan W9 0 rejected | grep "after W9")" = "chosen W11: lot KP-01, welder Bo, step 2 after W9
chosen W7: lot KP-01, welder Bo, step 2 after W9"

# A pass is overruled in a plan that was saved before there were findings. Sending a result again
# changes nothing but the layout, which becomes this build's.
cp sampled accepted
for weld in W12 W6 W15; do "$records" result accepted $weld 0 passed > report; done
cp "$golden/accepted.plan" plan
"$records" result plan W15 0 passed > report
cmp plan accepted
refuses "different verdict" result plan W15 0 rejected
"$records" finding accepted W15 0 > expected
"$records" finding plan W15 0 | diff expected -

# A plan that was saved before there were debts pays a look back.
cp "$golden/accepted.plan" plan
echo "KP-03 W17 WPS-1 Cy" > KP-03
"$records" lots plan KP-03 carry > report
"$records" result plan W17 0 rejected > report
grep -qx "debt 2: lot KP-03, welder Cy, step 1 after W17" report
"$records" lookback plan W17 > report
test "$(sed 1,4d report | grep -v examine)" = "chosen W14: lot KP-02, welder Cy, step 1 after W17, carried from KP-03
chosen W13: lot KP-02, welder Cy, step 1 after W17, carried from KP-03
accepted KP-01"

# A weld is replaced in a plan that was saved before there were stand-ins.
cp "$golden/sampled.plan" plan
"$records" replace plan W15 > report
grep -qx "chosen W14: lot KP-02, welder Cy, quota, in place of W15" report
test "$("$records" result plan W14 0 passed | grep accepted)" = "accepted KP-02"
