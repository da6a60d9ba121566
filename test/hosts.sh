#!/bin/sh
# Builds the library for C, and runs its callers' tests. It runs in the package's folder.
set -eu

work=$(mktemp -d)
trap 'rm -rf "$work"' EXIT

stet build --lib c welds.stet -o "$work/lib"

compile() {
  cc -O2 -Wall -Wextra -Werror -iquote "$work/lib" "hosts/c/$1.c" \
    "$work/lib/welds_rt.c" "$work/lib/libwelds.a" -pthread -o "$work/$1"
}

# Runs a script on a program that was compiled, in a folder of its own.
drive() {
  script=$PWD/hosts/c/$1.sh
  mkdir "$work/$1"
  (cd "$work/$1" && "$script" "$work/$2")
}

compile test_api
"$work/test_api"

compile records
drive test_records records
drive test_arguments records
drive test_findings records
drive test_carrying records
drive test_replacing records
drive test_upgrade records
drive test_steps records
drive test_register records
drive test_long_register records
drive test_links records
drive test_pipes records

compile faulty_records
drive test_saving faulty_records

compile test_scale
"$work/test_scale" 100000 100
"$work/test_scale" 100000 100000
"$work/test_scale" 50000 2 carry
