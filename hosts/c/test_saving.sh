#!/bin/sh
# Nobody may hear of a choice that isn't stored. The argument is the path of faulty_records, which
# is driven in the current folder.
set -eu

. "$(dirname "$0")/helpers.sh"

# Runs a command that has to fail with this message, report nothing, and leave no draft.
is_silent() {
  message=$1
  shift
  status=0
  "$@" > report 2> error || status=$?
  test "$status" = 1
  grep -qF "$message" error
  test ! -s report
  test ! -e plan.draft-*
}

# Runs a command that chooses welds, once for each way that its save can fail, and then for good.
survives_each_failure() {
  cp plan before
  cp plan untroubled
  command=$1
  shift
  "$records" "$command" untroubled "$@" > expected
  grep -q chosen expected

  is_silent "Permission denied" env FAILING=create "$records" "$command" plan "$@"
  cmp plan before

  is_silent "No space left" env FAILING=write "$records" "$command" plan "$@"
  cmp plan before

  for step in draft rename; do
    is_silent "Input/output error" env FAILING=$step "$records" "$command" plan "$@"
    cmp plan before
  done

  # By now the new plan is in place, but a power cut could still undo that.
  is_silent "Input/output error" env FAILING=folder "$records" "$command" plan "$@"
  cmp plan untroubled
  is_silent "Input/output error" env FAILING=folder "$records" report plan

  "$records" "$command" plan "$@" > report
  diff expected report
  cmp plan untroubled
}

is_silent "Input/output error" env FAILING=draft "$records" start plan 7
test ! -e plan
"$records" start plan 7

survives_each_failure lots "$register"
survives_each_failure result W6 0 rejected
survives_each_failure finding W1 0

# A plan in an archive can be read, but not changed.
FAILING=unsupported "$records" report plan | diff expected -
is_silent "Invalid argument" env FAILING=unsupported "$records" result plan W15 0 passed

# A report that's lost is an error, but the result has been stored.
status=0
"$records" result plan W15 0 passed > /dev/full 2> error || status=$?
test "$status" = 1
grep -qF "the report" error
"$records" report plan | grep -qx "accepted KP-02"

# The plan holds the seed, so only its owner may read it, whatever the umask.
(umask 0 && "$records" start private 7)
test "$(ls -l private | cut -c 1-10)" = "-rw-------"

# A save leaves other files alone, and doesn't take its permissions from one.
"$records" start private.new 8
chmod 644 private.new
cp private.new neighbor
"$records" lots private "$register" > report
cmp neighbor private.new
test "$(ls -l private | cut -c 1-10)" = "-rw-------"
