#!/bin/sh
# A command that waits for its input or its reader holds up no other. The argument is the path of
# the records program, which is driven in the current folder.
set -eu

records=$1

# Each of these 10,000 welds has a welder of its own in its lot, so all of them are chosen, and the
# report is far more than a pipe holds.
seq 10000 | awk '{ print "L" int($1 / 100), "W" $1, "WPS-1", "S" $1 % 100 }' > register
"$records" start plan 7

# Runs a command, and passes a weld while most of that command's report is still unread.
passes_during() {
  weld=$1
  shift
  "$records" "$@" | {
    read -r _
    timeout 20 "$records" result plan "$weld" 0 passed > report
    cat > rest
  }

  grep -q "^chosen $weld: .*; passed" report
}

passes_during W1 lots plan register
