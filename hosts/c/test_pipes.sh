#!/bin/sh
# A command that waits for its input or its reader holds up no other. The argument is the path of
# the records program, which is driven in the current folder.
set -eu

. "$(dirname "$0")/helpers.sh"

# Each of these 10,000 welds has a welder of its own in its lot, so all of them are chosen, and the
# report is far more than a pipe holds.
seq 10000 | awk '{ print "L" int($1 / 100), "W" $1, "WPS-1", "S" $1 % 100 }' > register
"$records" start plan 7

# Runs a command, and passes a weld while most of that command's report is still unread.
passes_during() {
  weld=$1
  shift
  "$records" "$@" | {
    read -r _
    timeout 20 "$records" result plan "$weld" 0 passed > report
    cat > rest
  }

  grep -q "^chosen $weld: .*; passed" report
}

passes_during W1 lots plan register
passes_during W2 result plan W3 0 passed
passes_during W4 report plan

# Opening the pipe waits until `lots` has opened it, and `lots` then waits for the register.
mkfifo slow
"$records" lots plan slow > later &
exec 3> slow
timeout 20 "$records" result plan W5 0 passed > report
echo "tie-in T1 WPS-1 Ann" >&3
exec 3>&-
wait $!

# No command saved over what another did while it waited.
"$records" report plan > report
diff later report
test "$(grep -c "; passed" report)" = 5
grep -qx "examine T1, attempt 0" report
