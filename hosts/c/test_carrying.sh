#!/bin/sh
# The extra welds that a lot can't supply are carried over. The argument is the path of the records
# program, which is driven in the current folder.
set -eu

. "$(dirname "$0")/helpers.sh"

anns D1 1 2 3 4
anns D2 5
anns D3 6 7
anns D4 8 9 10 11 12 13

# Starts a plan in which D2's only weld was rejected and repaired. The argument may be `carry`.
two_days() {
  rm -f plan
  "$records" start plan 7
  for lot in D1 D2; do "$records" lots plan $lot "$@" > report; done
  "$records" result plan W4 0 passed > report
  "$records" result plan W5 0 rejected > report
  "$records" result plan W5 1 passed > report
}

cat > expected <<END
chosen W4: lot D1, welder Ann, quota; passed
chosen W5: lot D2, welder Ann, quota; rejected; repair passed
debt 2: lot D2, welder Ann, step 1 after W5
accepted D1
accepted D2
END
two_days
grep -v debt expected | diff - report
refuses "lot D2: a lot of that name was already added" lots plan D2 carry
two_days carry
diff expected report
cp plan in_debt

# A mistyped mark doesn't add the lot unmarked.
status=0
"$records" lots plan D3 cary 2> error || status=$?
test "$status" = 2
cmp plan in_debt

# Later lots pay, and a debt is listed between the examinations and the accepted lots.
"$records" lots plan D3 carry > report
test "$(sed 1,2d report)" = "chosen W6: lot D3, welder Ann, quota
chosen W7: lot D3, welder Ann, step 1 after W5, carried from D2
examine W6, attempt 0
examine W7, attempt 0
debt 1: lot D2, welder Ann, step 1 after W5
accepted D1
accepted D2"
"$records" lots plan D4 carry > report
for lot in D1 D2 D3 D4; do changes_nothing lots plan $lot carry; done

# The second step carries too, and the third doesn't.
for weld in W13 W7 W12; do "$records" result plan $weld 0 rejected > report; done
test "$(sed 1,4d report | grep -v examine)" = "chosen W9: lot D4, welder Ann, quota
chosen W13: lot D4, welder Ann, step 1 after W5, carried from D2; rejected
chosen W12: lot D4, welder Ann, step 2 after W13; rejected
chosen W10: lot D4, welder Ann, step 2 after W13
chosen W11: lot D4, welder Ann, step 2 after W7, carried from D3
chosen W8: lot D4, welder Ann, step 2 after W7, carried from D3
accepted D1
accepted D2"

cp in_debt plan
"$records" lookback plan W5 > report
test "$(sed 1,2d report)" = "chosen W2: lot D1, welder Ann, step 1 after W5, carried from D2
chosen W3: lot D1, welder Ann, step 1 after W5, carried from D2
examine W2, attempt 0
examine W3, attempt 0
accepted D2"
changes_nothing lookback plan W5
for weld in W4 W99; do refuses "$weld: that weld's attempt 0 doesn't stand rejected" lookback plan $weld; done
refuses "UTF-8" lookback plan "$(printf 'W\351')"

# Look backs and lots that arrive at the same time pay a debt once between them.
cp in_debt plan
for copy in 1 2; do
  "$records" lookback plan W5 > "back.$copy" &
  for lot in D3 D4; do "$records" lots plan $lot carry > "$lot.$copy" & done
done
wait
"$records" report plan > report
test "$(grep -c "after W5, carried from D2" report) $(grep -c quota report)" = "2 4"
test "$(grep -c debt report)" = 0
