#!/bin/sh
# Takes the records program through each of its quotas and escalation steps. The argument is its
# path, and it's driven in the current folder.
set -eu

. "$(dirname "$0")/helpers.sh"

# A tenth of Bo's ten welds is one, and of Ann's eleven it's two. A line of another lot splits them.
{
  for number in 1 2 3 4 5 6 7 8 9 10 11; do echo "north A$number WPS-1 Ann"; done
  echo "south C1 WPS-1 Ann"
  for number in 1 2 3 4 5 6 7 8 9 10; do echo "north B$number WPS-1 Bo"; done
} > register

# By Python's hashlib, the largest seed draws Ann's welds in the order 9 3 2 7 4 5 11 1 8 10 6, and
# Bo's from B1.
"$records" start plan 18446744073709551615
"$records" lots plan register > report
for weld in A9 A2 A4; do "$records" result plan $weld 0 rejected > report; done
grep chosen report > chosen
diff - chosen <<END
chosen B1: lot north, welder Bo, quota
chosen A9: lot north, welder Ann, quota; rejected
chosen A3: lot north, welder Ann, quota
chosen C1: lot south, welder Ann, quota
chosen A2: lot north, welder Ann, step 1 after A9; rejected
chosen A7: lot north, welder Ann, step 1 after A9
chosen A4: lot north, welder Ann, step 2 after A2; rejected
chosen A5: lot north, welder Ann, step 2 after A2
chosen A11: lot north, welder Ann, step 3 after A4
chosen A1: lot north, welder Ann, step 3 after A4
chosen A8: lot north, welder Ann, step 3 after A4
chosen A10: lot north, welder Ann, step 3 after A4
chosen A6: lot north, welder Ann, step 3 after A4
END

# The lot is held to the last, by a weld whose first repair failed.
for weld in B1 A3 A7 A5 A11 A1 A8 A10 A6; do "$records" result plan $weld 0 passed > report; done
for weld in A9 A2; do "$records" result plan $weld 1 passed > report; done
"$records" result plan A4 1 rejected > report
test "$(grep -v chosen report)" = "examine C1, attempt 0
examine A4, attempt 2"

"$records" result plan A4 2 passed > report
grep -qx "chosen A4: lot north, welder Ann, step 2 after A2; rejected; repair rejected; repair passed" report
test "$(grep -v chosen report)" = "examine C1, attempt 0
accepted north"
