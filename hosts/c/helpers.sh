# What the scripts in this folder share. Each is given the path of the records program, and keeps
# its plan in the file `plan` of the current folder.

records=$1
register=$(dirname "$0")/register.txt

# Runs a command that has to be taken, and leave the plan as it was.
changes_nothing() {
  cp plan before
  "$records" "$@" > report
  cmp plan before
}

# Runs a command that has to fail with this message, report nothing, and leave the plan as it was.
refuses() {
  message=$1
  shift
  cp plan before
  status=0
  "$records" "$@" > report 2> error || status=$?
  test "$status" = 1
  grep -qF "$message" error
  test ! -s report
  cmp plan before
}

# Writes the register of one lot of Ann's welds, to a file of the same name.
anns() {
  lot=$1
  shift
  for number; do echo "$lot W$number WPS-1 Ann"; done > "$lot"
}
