#!/bin/sh
# A long register is added in a few seconds. The argument is the path of the records program, which
# is driven in the current folder.
set -eu

. "$(dirname "$0")/helpers.sh"

# Starts a plan of this name with the register on the standard input. That takes about a second.
# The limit is on the processor's time, so that a busy machine doesn't fail it.
adds_quickly() {
  "$records" start "$1" 7
  (ulimit -t 15 && "$records" lots "$1" /dev/stdin > report)
}

# Writes 200,000 lines. The argument gives their words in awk, from the line's position i.
lines() { awk "BEGIN { for (i = 0; i < 200000; i++) print $1 }"; }

lines '"L" int(i / 2), "W" i, "WPS-1 Ann"' > pairs
adds_quickly together < pairs

# Every lot's first line comes before any lot's second, which gives the same plan.
{ awk 'NR % 2 == 1' pairs; awk 'NR % 2 == 0' pairs; } | adds_quickly apart
cmp together apart

# However the lines are mixed, lots are added in the order of their first lines.
lines '"L" int(i * 7919 % 200000 / 2), "W" i * 7919 % 200000, "WPS-1 Ann"' > shuffled
adds_quickly mixed < shuffled
awk '!seen[$1]++ { print $1 "," }' shuffled > expected
awk '$1 == "chosen" { print $4 }' report | cmp expected -

# Nor does the number of welders or procedures matter, in one lot or in many.
lines '"L", "W" i, "WPS-1", "S" int(i / 2)' | adds_quickly welders
lines '"L", "W" i, "P" int(i / 2), "Ann"' | adds_quickly procedures
lines '"L" i % 100000, "W" i, "P" i, "S" i' | adds_quickly everything
