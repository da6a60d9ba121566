#!/bin/sh
# Drives the records program, whose path is the argument, in the current folder.
set -eu

. "$(dirname "$0")/helpers.sh"

"$records" start plan 7
"$records" lots plan "$register" > report
"$records" result plan W15 0 passed > report
"$records" result plan W6 0 rejected > report
cat > expected <<END
chosen W12: lot KP-01, procedure WPS-2, quota
chosen W6: lot KP-01, welder Ann, quota; rejected
chosen W15: lot KP-02, welder Cy, quota; passed
chosen W5: lot KP-01, welder Ann, step 1 after W6
chosen W4: lot KP-01, welder Ann, step 1 after W6
chosen W9: lot KP-01, welder Bo, step 1 after W6
chosen W10: lot KP-01, welder Bo, step 1 after W6
examine W12, attempt 0
examine W6, attempt 1
examine W5, attempt 0
examine W4, attempt 0
examine W9, attempt 0
examine W10, attempt 0
accepted KP-02
END
diff expected report

# Sending the register or a result again draws nothing.
"$records" lots plan "$register" | diff expected -
"$records" result plan W6 0 rejected | diff expected -

refuses "different verdict" result plan W6 0 passed
refuses "wasn't chosen" result plan W1 0 passed
refuses "attempt 1 has to come first" result plan W6 2 passed
refuses "bad number" result plan W6 4294967297 passed
refuses "UTF-8" result plan "$(printf 'W\351')" 0 passed
refuses "already exists" start plan 8
grep -v W16 "$register" > shorter
refuses "lot KP-02: a lot of that name was already added" lots plan shorter

# A good lot isn't drawn if one that follows it in the register is refused.
printf 'KP-03 W17 WPS-1 Cy\nKP-04 W18 WPS-1 Cy\nKP-04 W18 WPS-1 Cy\n' > longer
refuses "lot KP-04: weld W18 is in the lot twice" lots plan longer

head -c 100 plan > cut
refuses "damaged" report cut

# None of the results that arrive at the same time is lost.
for weld in W12 W5 W4 W9 W10; do
  "$records" result plan "$weld" 0 passed > "$weld" &
done
wait
test "$("$records" report plan | grep -v chosen)" = "examine W6, attempt 1
accepted KP-02"

"$records" result plan W6 1 passed > report
grep -qx "chosen W6: lot KP-01, welder Ann, quota; rejected; repair passed" report
grep -qx "accepted KP-01" report
