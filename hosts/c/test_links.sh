#!/bin/sh
# A plan is one plan, whichever path leads to it. The argument is the path of the records program,
# which is driven in the current folder.
set -eu

records=$1
register=$(dirname "$0")/register.txt

mkdir store
"$records" start store/plan 7
"$records" lots store/plan "$register" > report

# A rejection that's entered through a link can't be passed by going around the link.
ln -s store/plan current
"$records" result current W15 0 rejected > report
"$records" report store/plan | grep -qx "examine W15, attempt 1"
test -L current
