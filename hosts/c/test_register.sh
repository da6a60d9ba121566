#!/bin/sh
# However a register was saved, it gives the lots that a person sees in it, or else it's refused.
# The argument is the path of the records program, which is driven in the current folder.
set -eu

records=$1
mark=$(printf '\357\273\277')

grep -v '^#' "$(dirname "$0")/register.txt" > plain
"$records" start empty 7
cp empty expected
"$records" lots expected plain > report

# The register on the standard input has to give the very plan that the plain one does.
is_read_as_plain() {
  cat > register
  cp empty plan
  "$records" lots plan register > report
  cmp expected plan
}

# Spreadsheets and editors on Windows begin a UTF-8 file with a byte order mark.
sed "1s/^/$mark/" plain | is_read_as_plain
