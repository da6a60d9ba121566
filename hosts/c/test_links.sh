#!/bin/sh
# A plan is one plan, whichever path leads to it. The argument is the path of the records program,
# which is driven in the current folder.
set -eu

. "$(dirname "$0")/helpers.sh"

mkdir store
"$records" start store/plan 7
"$records" lots store/plan "$register" > report

# A rejection that's entered through a link can't be passed by going around the link.
ln -s store/plan current
"$records" result current W15 0 rejected > report
"$records" report store/plan | grep -qx "examine W15, attempt 1"
test -L current

# Each command is run through each kind of path, and has to leave what it would by the plain one.
mkdir desk
ln -s "$PWD/store/plan" absolute
ln -s ../store/plan desk/relative
ln -s desk/relative chained
ln -s store shelf
paths="current absolute desk/relative chained shelf/plan desk/../store/plan"

"$records" start empty 7
"$records" start expected 7
"$records" lots expected "$register" > report
"$records" result expected W6 0 rejected > expected_report
cp empty store/plan
touch listing error
ls -RF > listing

for path in $paths; do
  cp empty store/plan
  "$records" lots "$path" "$register" > report
  "$records" result "$path" W6 0 rejected | diff expected_report -
  "$records" report "$path" | diff expected_report -
  if "$records" start "$path" 8 2> error; then exit 1; fi
  cmp expected store/plan

  # No link was replaced, and none got a lock of its own.
  ls -RF | diff listing -
done

# Results that arrive at the same time by different paths are all kept.
set -- W12 W15 W5 W4 W9 W10
for path in $paths; do
  "$records" result "$path" "$1" 0 passed > "$1" &
  shift
done
wait
test "$("$records" report store/plan | grep examine)" = "examine W6, attempt 1"

# A link whose plan is out of reach, as on a disk that isn't mounted, doesn't make room for another.
mv store away
if "$records" start current 8 2> error; then exit 1; fi
grep -qF "already exists" error
if "$records" lots current "$register" 2> error; then exit 1; fi
grep -qF "No such file" error
test -L current
