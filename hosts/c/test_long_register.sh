#!/bin/sh
# A long register is added in a few seconds. The argument is the path of the records program, which
# is driven in the current folder.
set -eu

records=$1

# Starts a plan of this name with the register on the standard input. That takes about a second.
# The limit is on the processor's time, so that a busy machine doesn't fail it.
adds_quickly() {
  "$records" start "$1" 7
  (ulimit -t 15 && "$records" lots "$1" /dev/stdin > report)
}

# Writes 200,000 lines. The argument gives their words in awk, from the line's position i.
lines() { awk "BEGIN { for (i = 0; i < 200000; i++) print $1 }"; }

lines '"L" int(i / 2), "W" i, "WPS-1 Ann"' > pairs
adds_quickly together < pairs
