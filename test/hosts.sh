#!/bin/sh
# Builds the library for C, and runs its callers' tests. It runs in the package's folder.
set -eu

work=$(mktemp -d)
trap 'rm -rf "$work"' EXIT

stet build --lib c welds.stet -o "$work/lib"

compile() {
  cc -O2 -Wall -Wextra -Werror -iquote "$work/lib" "hosts/c/$1.c" \
    "$work/lib/welds_rt.c" "$work/lib/libwelds.a" -pthread -o "$work/$1"
}

compile test_api
"$work/test_api"

compile records
script=$PWD/hosts/c/test_records.sh
(cd "$work" && "$script" ./records)

compile test_scale
"$work/test_scale" 100000 100
"$work/test_scale" 100000 100000
