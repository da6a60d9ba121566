#!/bin/sh
# A defect that's found later holds its lot. The argument is the path of the records program, which
# is driven in the current folder.
set -eu

. "$(dirname "$0")/helpers.sh"

"$records" start sampled 7
"$records" lots sampled "$register" > report
cp sampled accepted
for weld in W12 W6 W15; do "$records" result accepted $weld 0 passed > report; done

# A finding for an attempt that's awaited is an ordinary rejection.
cp sampled plan
"$records" result sampled W6 0 rejected > expected
"$records" finding plan W6 0 | diff expected -

# A pass is overruled.
cat > expected <<END
chosen W12: lot KP-01, procedure WPS-2, quota; passed
chosen W6: lot KP-01, welder Ann, quota; passed
chosen W15: lot KP-02, welder Cy, quota; passed, overruled
chosen W14: lot KP-02, welder Cy, step 1 after W15
chosen W13: lot KP-02, welder Cy, step 1 after W15
examine W15, attempt 1
examine W14, attempt 0
examine W13, attempt 0
accepted KP-01
END
cp accepted plan
changes_nothing result plan W15 0 passed
refuses "different verdict" result plan W15 0 rejected
"$records" finding plan W15 0 | diff expected -

for weld in W14 W13; do "$records" result plan $weld 0 passed > report; done
"$records" result plan W15 1 passed > report
grep -qx "chosen W15: .*, quota; passed, overruled; repair passed" report
test "$(grep -v chosen report)" = "accepted KP-01
accepted KP-02"
changes_nothing finding plan W15 0
changes_nothing result plan W15 0 passed
changes_nothing result plan W15 0 rejected

"$records" finding plan W15 1 > report
grep -qx "chosen W15: .*, quota; passed, overruled; repair passed, overruled" report
test "$(sed 1,5d report)" = "examine W15, attempt 2
accepted KP-01"

# A defect outside the sample.
cp accepted plan
refuses "W99: that weld isn't in any lot" finding plan W99 0
refuses "W1: that attempt hasn't come up" finding plan W1 1
refuses "W15: that attempt hasn't come up" finding plan W15 1
refuses "bad number" finding plan W1 4294967296
refuses "UTF-8" finding plan "$(printf 'W\351')" 0
for verdict in passed rejected; do refuses "wasn't chosen" result plan W1 0 $verdict; done

"$records" finding plan W1 0 > report
test "$(sed 1,3d report)" = "chosen W1: found outside the sample; rejected
chosen W5: lot KP-01, welder Ann, step 1 after W1
chosen W4: lot KP-01, welder Ann, step 1 after W1
examine W1, attempt 1
examine W5, attempt 0
examine W4, attempt 0
accepted KP-02"
changes_nothing lots plan "$register"

# None of the findings and results that arrive at the same time is lost, and a repeat draws nothing.
cp accepted plan
for copy in 1 2; do
  for weld in W1 W12 W15; do "$records" finding plan $weld 0 > "$weld.$copy" & done
  "$records" result plan W15 0 passed > "result.$copy" &
done
wait
test "$("$records" report plan | grep -v chosen | sort | tr '\n' ';')" = "$(
  printf 'examine %s, attempt %s\n' W1 1 W12 1 W15 1 W5 0 W4 0 W9 0 W10 0 W14 0 W13 0 | sort | tr '\n' ';'
)"
