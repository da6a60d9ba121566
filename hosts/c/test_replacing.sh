#!/bin/sh
# A chosen weld that can't be reached is replaced. The argument is the path of the records program,
# which is driven in the current folder.
set -eu

. "$(dirname "$0")/helpers.sh"

anns D1 1 2 3 4
anns D2 5
anns D4 8 9 10 11 12 13
anns X 4

# Starts a plan with the lots of one register. A second argument may be `carry`.
start() {
  rm -f plan
  "$records" start plan 7
  "$records" lots plan "$@" > report
}

start D1
test "$("$records" replace plan W4)" = "chosen W4: lot D1, welder Ann, quota; unreachable
chosen W2: lot D1, welder Ann, quota, in place of W4
examine W2, attempt 0"
cp plan replaced
test "$("$records" result plan W2 0 passed | sed 1,2d)" = "accepted D1"

refuses "W2: that weld already has a verdict" replace plan W2
for weld in W1 W99; do refuses "$weld: that weld wasn't chosen" replace plan $weld; done
for verdict in passed rejected; do refuses "W4: that weld is unreachable" result plan W4 0 $verdict; done
refuses "UTF-8" replace plan "$(printf 'W\351')"
refuses "lot X: too many of the lot's welds are unreachable" lots plan X

# A defect comes to light in the replaced weld.
test "$("$records" finding plan W4 0)" = "chosen W4: lot D1, welder Ann, quota; unreachable; rejected
chosen W2: lot D1, welder Ann, quota, in place of W4; passed
chosen W3: lot D1, welder Ann, step 1 after W4
chosen W1: lot D1, welder Ann, step 1 after W4
examine W4, attempt 1
examine W3, attempt 0
examine W1, attempt 0"
changes_nothing replace plan W4
for weld in W3 W1; do "$records" result plan $weld 0 passed > report; done
test "$("$records" result plan W4 1 passed | sed 2,4d)" = "chosen W4: lot D1, welder Ann, quota; unreachable; rejected; repair passed
accepted D1"

# Stand-ins are replaced until none is left.
cp replaced plan
for weld in W2 W3; do "$records" replace plan $weld > report; done
test "$(sed 1d report)" = "chosen W2: lot D1, welder Ann, quota, in place of W4; unreachable
chosen W3: lot D1, welder Ann, quota, in place of W2; unreachable
chosen W1: lot D1, welder Ann, quota, in place of W3
examine W1, attempt 0"
refuses "W1: the group that it was drawn from has no unchosen weld" replace plan W1
changes_nothing replace plan W4

cat D1 X > both
start both
refuses "W4: lot X can't meet its quotas without that weld" replace plan W4

# A found weld is no sample.
anns T 4 5
cat D1 T > both
start both
"$records" finding plan W5 0 > report
refuses "W4: lot T can't meet its quotas without that weld" replace plan W4

# A step has asked for all of Ann's work, and her W4 was drawn for a procedure.
anns K $(seq 8 17)
printf 'K W%s\n' '4 WPS-2 Ann' '1 WPS-2 Bo' '2 WPS-2 Bo' >> K
printf 'K W%s WPS-1 Bo\n' 20 21 22 23 >> K
start K
for weld in W17 W15 W14; do "$records" result plan $weld 0 rejected > report; done
refuses "W4: a step in lot K has asked for all of a group that has that weld" replace plan W4

# An extra weld.
start D4
"$records" result plan W9 0 rejected > report
refuses "W9: that weld already has a verdict" replace plan W9
"$records" replace plan W13 > report
test "$("$records" result plan W10 0 rejected | sed 1,3d | grep chosen)" = "chosen W10: lot D4, welder Ann, step 1 after W9, in place of W13; rejected
chosen W11: lot D4, welder Ann, step 2 after W10
chosen W8: lot D4, welder Ann, step 2 after W10"

# A carried weld.
cat D2 D4 > both
start both carry
"$records" result plan W5 0 rejected > report
cp plan carried
test "$("$records" replace plan W13 | sed 1,4d)" = "chosen W10: lot D4, welder Ann, step 1 after W5, carried from D2, in place of W13
examine W5, attempt 1
examine W9, attempt 0
examine W12, attempt 0
examine W10, attempt 0"

# If replacements and a result arrive at the same time, a weld gets one stand-in or else its pass.
cp carried plan
for copy in 1 2; do
  for weld in W13 W12; do "$records" replace plan $weld > "$weld.$copy" 2>&1 & done
  "$records" result plan W12 0 passed > "result.$copy" 2>&1 &
done
wait
"$records" report plan > report
test "$(grep -c "in place of W13" report)" = 1
if grep -qx "chosen W12: .*D2; passed" report; then
  test "$(grep -c chosen report)" = 5
else
  grep -qx "chosen W12: .*D2; unreachable" report
  test "$(grep -c "in place of W12" report) $(grep -c chosen report)" = "1 6"
fi
